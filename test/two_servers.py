#!/usr/bin/env python3
"""Eight people propose, hand over and approve at once on a few files, through two copies of the server."""
import collections
import concurrent.futures
import os
import random
import sys

sys.dont_write_bytecode = True
sys.path.insert(0, os.path.join(os.path.dirname(os.path.abspath(__file__)), "support"))
from office import CLERK_ID, OFFICER_ID, PORT, SUPERVISOR_ID, Office
from office import call, every, merge, move, nominate, ok, open_file, server, unmerge

FILES = [f"F{n}" for n in range(12)]
MERGED = [f"M{n}" for n in range(4)]


def unmerging(rng, token):
    """Undoes a merge, if there is one, and moves some of the survivor's nominees."""
    files = {file["number"]: file for file in every(token, "/files")}
    merged = [file for file in files.values() if file["status"] != "open"]
    if not merged:
        return None
    duplicate = rng.choice(merged)
    survivor = files[duplicate["status"]["merged_into"]]
    moving = [nominee["id_number"] for nominee in survivor["nominees"] if rng.random() < 0.5]
    return [unmerge(duplicate["number"], survivor["number"], moving)]


def work(office, worker):
    """Returns how many handovers it made."""
    handovers = 0
    rng = random.Random(worker)
    port = PORT + worker % 2
    token = office.officer if worker < 4 else office.supervisor
    for step in range(60):
        file, other = rng.sample(FILES, 2)
        changes = rng.choices(
            [
                [nominate(file, f"N{worker}-{step}", 1)],
                [move(file, rng.randint(1, 3)), move(other, rng.randint(1, 3))],
                [merge(file, other)],
            ],
            weights=[10, 10, 1],
        )[0]
        if step % 6 == 5:
            changes = unmerging(rng, token) or changes
        status, reply = call(token, "POST", "/proposals", {"changes": changes}, port)
        assert status in (201, 409), (status, reply)

        waiting = ok(token, "GET", "/proposals?state=waiting")["items"]
        if len(waiting) > 5:
            if token == office.supervisor and step % 2 == 0:
                path = f"/proposals/{rng.choice(waiting)['id']}/hand-over"
                status, reply = call(token, "POST", path, {"to": rng.choice([CLERK_ID, OFFICER_ID, SUPERVISOR_ID])}, port)
                assert status == 200 or reply.get("code") in ("finished", "already_author"), (status, reply)
                handovers += status == 200

            chosen = rng.choice(waiting)
            path, body = f"/proposals/{chosen['id']}/approve", {"revision": chosen["revision"]}
            status, reply = call(token, "POST", path, body, port)
            refusals = ("own_proposal", "needs_supervisor", "not_waiting", "stale_revision")
            assert status == 200 or reply.get("code") in refusals, (status, reply)
            assert token == office.officer or reply.get("code") != "needs_supervisor"
    return handovers


with server(), server(PORT + 1):
    office = Office()
    office.enact([open_file(file) for file in FILES + MERGED])
    office.enact([merge(duplicate, survivor) for duplicate, survivor in zip(MERGED, FILES)])
    with concurrent.futures.ThreadPoolExecutor(8) as pool:
        handovers = sum(pool.map(lambda worker: work(office, worker), range(8)))

    files = {file["number"]: file for file in every(office.clerk, "/files")}
    proposals = [
        ok(office.clerk, "GET", f"/proposals/{each['id']}")
        for each in every(office.clerk, "/proposals")
    ]
    print(collections.Counter(proposal["state"] for proposal in proposals))
    approved = [proposal for proposal in proposals if proposal["state"] == "approved"]
    assert len(approved) > 10 and all(each["decided_by"] != each["author"] for each in approved)

    undone = [each for each in approved if each["changes"][0]["type"] == "unmerge"]
    print(len(undone), "merges were undone")
    assert all(each["decided_by"] == SUPERVISOR_ID for each in undone)

    # Each handover is in the history, and starts where the last one ended. None lets a writer approve.
    recorded = 0
    for proposal in proposals:
        first, *later = every(office.clerk, f"/proposals/{proposal['id']}/history")
        holder = first["actor"]
        for entry in later:
            if entry["action"] == "handed_over":
                assert entry["from"] == holder, proposal
                holder = entry["to"]
                recorded += 1
        assert holder == proposal["author"] and proposal.get("decided_by") != first["actor"], proposal
    print(handovers, "handovers were made")
    assert recorded == handovers > 10

    # Every approved nominee is in exactly one file, and nobody else is in any.
    nominated = [
        change["nominee"]["id_number"]
        for proposal in approved
        for change in proposal["changes"]
        if change["type"] == "add_nominee"
    ]
    listed = [nominee["id_number"] for file in files.values() for nominee in file["nominees"]]
    assert sorted(listed) == sorted(nominated)

    # No proposal slipped past an approval, to be left waiting on an old value.
    for proposal in proposals:
        if proposal["state"] == "waiting":
            for each in proposal["relies_on"]:
                assert each["was"] == {each["field"]: files[each["file"]][each["field"]]}, proposal
