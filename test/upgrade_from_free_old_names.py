#!/usr/bin/env python3
"""Starts the built server on data from the last release that left a renamed employer's name free.

In free_old_names.zip, the counted election has Birch renamed Rowan, and Eva then joining Birch.
Another is past its deadline, and a third is open. shown.json has what that release sent of them.
"""
import json
from client import ADMIN, serving, signed_in, unpack


def hire(admin, id, name, employer):
    candidates = admin.call("elections/one", id=id)["council"]["candidates"]
    hired = next(it for it in candidates if it["name"] == name)
    change = {"was": (hired.get("employer") or {"name": ""})["name"], "now": employer}
    return admin.call("vacancies/change_employer", id=id, candidate_id=hired["id"], change=change)


unpack("free_old_names.zip")
shown = json.load(open("shown.json"))
with serving():
    admin = signed_in(ADMIN)
    elections = admin.call("elections/list")
    assert elections == shown["elections"]
    assert [admin.call("record/entries", id=it["id"]) for it in elections] == shown["entries"]

    # Birch is in the election, so it isn't refused until the last of its people has left.
    id = next(it["id"] for it in elections if it["phase"] == "counted")
    for name, employer in [("Finn", "Birch"), ("Eva", ""), ("Finn", "")]:
        assert hire(admin, id, name, employer) == employer
    try:
        refusal = hire(admin, id, "Finn", "Birch")
    except AssertionError as error:
        refusal = str(error)
    assert "Birch was renamed Rowan" in refusal, refusal
