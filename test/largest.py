#!/usr/bin/env python3
"""One approval of ten merges, with as many of the largest proposals waiting as the limits allow."""
import collections
import os
import sys

sys.dont_write_bytecode = True
sys.path.insert(0, os.path.join(os.path.dirname(os.path.abspath(__file__)), "support"))
from office import CLERK_ID, SUPERVISOR_ID, Office, every, ok, server
from largest_files import full_files, merges, timed

with server():
    office = Office()
    files = full_files(office, "F", 20)
    first = office.propose(merges(files))

    # Each duplicate gets 24 more proposals, and each of those relies on 19 other full files.
    for n, duplicate in enumerate(files[::2]):
        others = full_files(office, f"G{n}-", 19)
        for _ in range(24):
            last = office.propose(merges([duplicate] + others))

    for path in ("/files", "/proposals", f"/proposals/{last}", "/backlog", "/backlog/1"):
        timed(path, lambda: ok(office.supervisor, "GET", path))

    for to in (SUPERVISOR_ID, CLERK_ID):
        timed("a handover", lambda: ok(office.supervisor, "POST", f"/proposals/{last}/hand-over", {"to": to}))
    timed("its history", lambda: ok(office.clerk, "GET", f"/proposals/{last}/history"))

    rechecked = timed("the approval", lambda: office.approve(first))["rechecked"]
    assert collections.Counter(each["outcome"] for each in rechecked) == {"redirected": 240}

    # This returns the 23 that are just like it, each with a reason for every one of its merges.
    body = {"revision": 2}
    rechecked = ok(office.officer, "POST", f"/proposals/{last}/approve", body)["rechecked"]
    assert collections.Counter(each["outcome"] for each in rechecked) == {"returned": 23}
    items = timed("the whole backlog", lambda: list(every(office.supervisor, "/backlog/1")))
    assert len(items) == 239

    # These return whole pages of proposals, whose reasons each hold 20 lists of nominees.
    for n in range(3):
        files = [f"G{n}-{at}".ljust(32, "-") for at in range(10)]
        office.enact([{"type": "remove_nominee", "file": file, "id_number": "0" * 32} for file in files])
    page = timed("the returned", lambda: ok(office.supervisor, "GET", "/backlog/1"))
    assert [len(item["blocked_by"][0]["reasons"]) for item in page["items"]] == [10] * 50
