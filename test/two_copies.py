#!/usr/bin/env python3
"""Two copies of the server share a database. No approval outlasts a withdrawal that it races."""
from concurrent.futures import ThreadPoolExecutor
from harness import PORT, call, hire, ok, server

with server(), server(PORT + 1), ThreadPoolExecutor(9) as pool:
    eve, cam = hire("eve", "engineer"), hire("cam", "compliance")
    rule = {"invalidated_by": [], "tolerances": []}
    ok(cam, "/requirements", {"name": "drop", "title": "Drop test", "rule": rule})
    ok(eve, "/variants", {"name": "base", "changes": []})

    def at_once(token, requests):
        sent = [pool.submit(call, token, *each, PORT + at % 2) for at, each in enumerate(requests)]
        return [reply.result() for reply in sent]

    models = [f"M{at}" for at in range(8)]
    added = at_once(eve, [("/variants", {"name": m, "parent": "base", "changes": []}) for m in models])
    assert all(status == 201 for status, _ in added), added

    for turn in range(18):
        ok(cam, "/reports", {"name": f"R{turn}", "variant": "base", "requirements": ["drop"]})
        requests = [("/approvals", {"variant": m, "requirement": "drop"}) for m in models]
        requests.insert(turn % 9, (f"/reports/R{turn}/withdrawal", {"reason": "Bad calibration"}))
        replies = at_once(cam, requests)

        status, affected = replies.pop(turn % 9)
        assert status == 200, affected
        assert all(status == 201 or reply["code"] == "not_covered" for status, reply in replies), replies
        assert affected["reopened"] == sorted(reply["id"] for status, reply in replies if status == 201)
        assert ok(cam, "/approvals?status=approved")["items"] == []
