#!/usr/bin/env python3
"""Runs the largest election through the built server: 25 seats, 60 candidates and full ballots."""
import os, random, re
from client import ADMIN, FIRST_START, PASSWORD, Client, serving, signed_in, wait_for

MEMBERS = int(os.environ.get("MEMBERS", 20))


def mailed_codes():
    return list(dict.fromkeys(re.findall(r"/reset#([\w.-]+)", open("server.log").read())))


def invite_members(admin):
    addresses = [f"member{number}@example.com" for number in range(MEMBERS)]
    for number, address in enumerate(addresses):
        admin.call("people/invite", name=f"{number:語<100}", email=address, role="member")
    wait_for(lambda: mailed_codes()[MEMBERS - 1])
    for code in mailed_codes():
        Client().call("reset/set_password", code=code, password=PASSWORD)
    return [signed_in(address) for address in addresses]


def hold_election(admin):
    id = admin.call("elections/create", details={"title": "Largest", "seats": 25, "cap": 3})
    for number in range(60):
        nominee = {"name": f"{number:x<100}", "employer": f"Firm {number % 10}", "statement": "語" * 1000}
        admin.call("candidates/add", id=id, nominee=nominee)
    admin.call("voting/open", id=id, seen=admin.call("elections/one", id=id)["council"], deadline=None)
    for member in invite_members(admin):
        member.call("ballots/cast", id=id, seen=[], ranking=random.sample(range(60), 60))
    admin.call("voting/close", id=id)
    return id


def sitting(admin, id):
    candidates = admin.call("elections/one", id=id)["council"]["candidates"]
    return [candidate for candidate in candidates if "sitting" in candidate["status"]]


def check_recounts(admin, id):
    for _ in range(5):
        leaver, *others = sitting(admin, id)
        admin.call("vacancies/resign", id=id, seen=leaver)
        members = sitting(admin, id)
        employers = [member["employer"]["name"] for member in members]
        assert len(members) == 25 and all(other in members for other in others)
        assert max(map(employers.count, employers)) <= 3

    entries = admin.call("record/entries", id=id)
    assert [entry["event"] for entry in entries].count("gained_vote") == MEMBERS
    counts = [count for entry in entries for count in entry["counts"]]
    assert len(counts) == 30
    for count in counts:
        for round in count["rounds"]:
            assert sum(dict(round["votes"]).values()) + round["exhausted"] == MEMBERS


random.seed(1)
with serving(**FIRST_START):
    admin = signed_in(ADMIN)
    id = hold_election(admin)

# The recounts use ballots that have been read back from the disk.
with serving():
    check_recounts(admin, id)
