#!/usr/bin/env python3
"""Reads, and ends tokens, while a correction reopens 499,500 approvals and other writes wait for
it. Takes a few minutes, and needs the same as largest.py."""
import os, sys, time
from concurrent.futures import ThreadPoolExecutor

sys.path.insert(0, os.path.join(os.path.dirname(__file__), "..", "test"))
from harness import ADMIN_TOKEN, DROP_RULE, add_line, call, hire, ok, server, sql

TESTS = [f"T{at:03}" for at in range(500)]


def add_large_family(eve, cam, prefix):
    models = [f"{prefix}{at}" for at in range(1000)]
    add_line(eve, models)
    for at in range(5):
        ok(cam, "/reports", {"name": f"R{at}-{prefix}", "variant": models[0], "requirements": TESTS[at::5]})
    sql(f"""insert into approval (variant, requirement, report)
            select variant.name, requirement, report from variant, pass
            where family = '{models[0]}' and report like '%-{prefix}';
            analyze""")


def within(seconds, status, token, path, method=None):
    start = time.monotonic()
    got, reply = call(token, path, method=method)
    took = time.monotonic() - start
    print(f"{took:6.2f} s  {method or 'GET'} {path}", flush=True)
    assert got == status and took < seconds, (path, got, reply)
    return reply


with server(), ThreadPoolExecutor(51) as pool:
    cam = hire("cam", "compliance")
    ok(cam, "/features", {"name": "mass", "unit": "g"})
    ok(cam, "/features", {"name": "case"})
    for name in TESTS:
        ok(cam, "/requirements", {"name": name, "title": "A test", "rule": DROP_RULE})
    ok(hire("zoe", "engineer"), "/variants", {"name": "Z", "changes": []})

    for prefix, callers, is_replaced in [("M", 13, False), ("N", 50, True)]:
        eve, idle = hire(f"eve-{prefix}", "engineer"), hire(f"idle-{prefix}", "engineer")
        add_large_family(eve, cam, prefix)
        correction = pool.submit(ok, eve, f"/variants/{prefix}1/corrections", {"changes": [{"feature": "case"}]})
        time.sleep(2)
        approvals = [
            pool.submit(call, cam, "/approvals", {"variant": f"{prefix}{at + 1}", "requirement": TESTS[0]})
            for at in range(callers)
        ]
        time.sleep(1)

        for path in ["/variants/Z", f"/variants/Z/coverage?requirement={TESTS[0]}", "/reports"]:
            within(2, 200, idle, path)
        within(20, 204, ADMIN_TOKEN, f"/accounts/idle-{prefix}/token", "DELETE")
        if is_replaced:
            token = within(20, 201, ADMIN_TOKEN, f"/accounts/eve-{prefix}/token", "POST")["token"]
            within(2, 200, token, "/variants/Z")
        else:
            within(20, 204, ADMIN_TOKEN, f"/accounts/eve-{prefix}/token", "DELETE")
        for token in [idle, eve]:
            within(2, 401, token, "/variants/Z")
        assert not correction.done(), "the correction was too quick to show anything"

        assert len(correction.result()["approvals"]["reopened"]) == 499_500
        assert [reply.result()[0] for reply in approvals] == [409] * callers

    # An approver defeats this correction's first try, so it's run again with other writes paused.
    eve, names = hire("eve", "engineer"), [f"idle{at}" for at in range(20)]
    for name in names:
        hire(name, "engineer")
    add_large_family(eve, cam, "P")
    ok(cam, "/reports", {"name": "retest", "variant": "P1", "requirements": TESTS[:1]})
    sql(f"update approval set report = null where requirement = '{TESTS[0]}' and variant like 'P%'")
    correction = pool.submit(ok, eve, "/variants/P1/corrections", {"changes": [{"feature": "case"}]})

    def keep_approving():
        for at in range(1, 1000):
            if correction.done():
                break
            ok(cam, "/approvals", {"variant": f"P{at}", "requirement": TESTS[0]})
            time.sleep(1)

    approver = pool.submit(keep_approving)
    while not correction.done():
        time.sleep(10)
        list(pool.map(lambda name: within(20, 201, ADMIN_TOKEN, f"/accounts/{name}/token", "POST"), names))
    approver.result()
    assert len(correction.result()["approvals"]["reopened"]) == 499 * 999
