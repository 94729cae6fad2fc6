#!/usr/bin/env python3
"""A withdrawal gets its turn while others keep approving on the same report."""
from concurrent.futures import ThreadPoolExecutor
from harness import add_line, call, hire, ok, server

with server(), ThreadPoolExecutor(4) as pool:
    eve, cam = hire("eve", "engineer"), hire("cam", "compliance")
    tests, models = [f"T{at}" for at in range(50)], [f"M{at}" for at in range(30)]
    rule = {"invalidated_by": [], "tolerances": []}
    for name in tests:
        ok(cam, "/requirements", {"name": name, "title": "A test", "rule": rule})
    add_line(eve, models, lambda _: [])
    ok(cam, "/reports", {"name": "R", "variant": "M0", "requirements": tests})

    sent = [
        pool.submit(call, cam, "/approvals", {"variant": model, "requirement": test})
        for model in models
        for test in tests
    ]
    sent[200].result()
    affected = ok(cam, "/reports/R/withdrawal", {"reason": "Bad calibration"})

    replies = [reply.result() for reply in sent]
    assert all(status == 201 or reply.get("code") == "not_covered" for status, reply in replies)
    approved = sorted(reply["id"] for status, reply in replies if status == 201)
    assert affected["reopened"] == approved
    assert len(approved) < len(sent), "the withdrawal had to wait for every approval"
