#!/usr/bin/env python3
"""Runs the slowest links through the built server: one chain of 100, whose names are long and alike.

All 60 candidates work at the foot of it. The largest step then reverses the chain, and has a change
for each candidate. Then both ends of the chain are renamed, and its foot becomes one with its owner.
"""
import random
from client import ADMIN, FIRST_START, serving, signed_in


def firm(number):
    return f"{number:語>100}"


def council(admin, id):
    return admin.call("elections/one", id=id)["council"]


def hold_election(admin):
    id = admin.call("elections/create", details={"title": "Largest", "seats": 25, "cap": 25})
    for number in range(60):
        nominee = {"name": f"{number:x<100}", "employer": firm(0), "statement": "語" * 1000}
        admin.call("candidates/add", id=id, nominee=nominee)
    for number in range(100):
        admin.call("owners/set", id=id, seen=[], employer=firm(number), owner=firm(number + 1))
    admin.call("voting/open", id=id, seen=council(admin, id), deadline=None)
    admin.call("ballots/cast", id=id, seen=[], ranking=random.sample(range(60), 60))
    admin.call("voting/close", id=id)
    return id


def check_largest_step(admin, id):
    before = council(admin, id)
    requests = [{"link": [firm(0), None]}]
    requests += [{"link": [firm(it + 1), firm(it)]} for it in range(100)]
    for number, candidate in enumerate(before["candidates"]):
        hiring = {"hire": [number, firm(100)]}
        requests.append({"resign": number} if "sitting" in candidate["status"] else hiring)

    successors = admin.call("steps/record", id=id, seen=before, requests=requests)
    assert [successor["seat"] for successor in successors] == list(range(1, 26))
    assert len(council(admin, id)["links"]) == 100
    entry = admin.call("record/entries", id=id)[-1]
    assert len(entry["event"]["changed_together"]) == 161 and len(entry["counts"]) == 25


def check_renames(admin, id):
    for old, new, links in [(100, 101, 100), (101, 99, 99), (0, 102, 99)]:
        before = council(admin, id)
        seen = [link[side] for link in before["links"] for side in ("employer", "owner")]
        admin.call("renaming/rename", id=id, seen=seen, employer=firm(old), new_name=firm(new))
        after = council(admin, id)
        assert len(after["links"]) == links
        assert all(firm(old) not in (it["employer"]["name"], it["owner"]["name"]) for it in after["links"])
        for was, now in zip(before["candidates"], after["candidates"]):
            name = was["employer"]["name"]
            assert now["employer"]["name"] == (firm(new) if name == firm(old) else name)
            assert now["status"] == was["status"]


random.seed(1)
with serving(**FIRST_START):
    admin = signed_in(ADMIN)
    id = hold_election(admin)
    check_largest_step(admin, id)
    check_renames(admin, id)
