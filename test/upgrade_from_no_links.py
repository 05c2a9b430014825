#!/usr/bin/env python3
"""Starts the built server on data from the last release that had no links.

In no_links.zip, Ada and Ben were both counted as "Self-employed", so the second seat is empty.
The admin's name is written right to left. shown.json has what that release sent of the election.
"""
import json
from client import ADMIN, serving, signed_in, unpack

unpack("no_links.zip")
shown = json.load(open("shown.json"))
with serving():
    admin = signed_in(ADMIN)
    assert admin.call("account/me")["name"] == "\u202emaS"
    id = admin.call("elections/list")[0]["id"]
    assert admin.call("elections/one", id=id)["council"] == {**shown["council"], "links": []}
    assert admin.call("record/entries", id=id) == shown["entries"]

    ben = next(it for it in shown["council"]["candidates"] if it["name"] == "Ben")
    clearing = {"was": "Self-employed", "now": ""}
    admin.call("vacancies/change_employer", id=id, candidate_id=ben["id"], change=clearing)
    candidates = admin.call("elections/one", id=id)["council"]["candidates"]
    seats = {it["name"]: it["status"] for it in candidates}
    assert seats == {"Ada": {"sitting": 1}, "Ben": {"sitting": 2}}
    assert admin.call("record/entries", id=id)[:-1] == shown["entries"]

    # Today that name means no employer, but Ada's can still be renamed.
    admin.call("renaming/rename", id=id, seen=[], employer="Self-employed", new_name="Ada Ltd")
    candidates = admin.call("elections/one", id=id)["council"]["candidates"]
    assert [it["employer"]["name"] for it in candidates if it.get("employer")] == ["Ada Ltd"]
    assert admin.call("record/entries", id=id)[:-2] == shown["entries"]
