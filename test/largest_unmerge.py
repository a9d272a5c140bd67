#!/usr/bin/env python3
"""One approval of ten unmerges, with as many of the largest proposals waiting as the limits allow."""
import collections
import os
import sys

sys.dont_write_bytecode = True
sys.path.insert(0, os.path.join(os.path.dirname(os.path.abspath(__file__)), "support"))
from office import Office, call, every, merge, ok, open_file, server, unmerge
from largest_files import LONGEST, full_files, merges, timed

with server():
    office = Office()

    # Each of ten survivors gives up all of its nominees, and has 24 more proposals waiting on it.
    files = full_files(office, "U", 20)
    office.enact(merges(files))
    everyone = [f"{n:032}" for n in range(20)]
    undoing = office.propose([unmerge(*files[n : n + 2], everyone, LONGEST * 5) for n in range(0, 20, 2)])
    for n, survivor in enumerate(files[1::2]):
        others = full_files(office, f"V{n}-", 19)
        for _ in range(24):
            office.propose(merges([survivor] + others))

    items = timed("the backlog with an unmerge", lambda: list(every(office.supervisor, "/backlog/1")))
    assert sum(item["blocked_by"][-1].get("by") == [undoing] for item in items) == 240

    path = f"/proposals/{undoing}/approve"
    rechecked = timed("the unmerges", lambda: ok(office.supervisor, "POST", path, {"revision": 1}))["rechecked"]
    assert collections.Counter(each["outcome"] for each in rechecked) == {"returned": 240}
    assert [len(ok(office.clerk, "GET", f"/files/{file}")["nominees"]) for file in files] == [20, 0] * 10

    # Each survivor takes in another duplicate. Undoing those tells all 240 again, now that they're returned.
    late = [f"W{n}" for n in range(10)]
    office.enact([open_file(file) for file in late])
    office.enact([merge(*pair) for pair in zip(late, files[1::2])])
    path = f"/proposals/{office.propose([unmerge(*pair, []) for pair in zip(late, files[1::2])])}/approve"
    told = timed("telling the returned", lambda: ok(office.supervisor, "POST", path, {"revision": 1}))["rechecked"]
    assert told == rechecked

    # Only the size of a body limits how many id numbers are listed.
    office.enact([merge(files[0], files[1])])
    body = {"changes": [unmerge(files[0], files[1], [str(n) for n in range(8000)])]}
    status, reply = timed("the longest list", lambda: call(office.clerk, "POST", "/proposals", body))
    assert (status, reply["code"]) == (409, "not_nominated")
