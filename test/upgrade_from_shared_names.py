#!/usr/bin/env python3
"""Starts the built server on data from the last release that let accounts share a name.

In shared_names.zip, two members are called Wei, and Admin has opened an election with one candidate.
"""
from client import ADMIN, serving, signed_in, unpack


def rename(client, old, new):
    client.call("account/rename", change={"was": {"name": old}, "now": {"name": new}})


unpack("shared_names.zip")
with serving():
    admin = signed_in(ADMIN)
    id = admin.call("elections/list")[0]["id"]
    weis = [signed_in("wei1@example.com"), signed_in("wei2@example.com")]
    for wei in weis:
        wei.call("ballots/cast", id=id, seen=[], ranking=[0])
    admin.call("voting/close", id=id)
    assert admin.call("record/voters", id=id) == ["Wei", "Wei"]

    rename(weis[0], "Wei", "WEI")
    rename(weis[1], "Wei", "Wei Li")
    assert admin.call("record/voters", id=id) == ["WEI", "Wei Li"]

    # The opening was saved with no name, so it shows the current one.
    rename(admin, "Admin", "Root")
    names = [entry["secretary"] for entry in admin.call("record/entries", id=id)]
    assert [(name["then"], name.get("now")) for name in names] == [("Root", None), ("Admin", "Root")]
