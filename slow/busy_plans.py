#!/usr/bin/env python3
"""Asks for the plans of large families, alone and from many callers at once. Takes a few minutes,
and needs the same as largest.py."""
import os, sys, time
from concurrent.futures import ThreadPoolExecutor

sys.path.insert(0, os.path.join(os.path.dirname(__file__), "..", "test"))
from harness import add_line, changes_to, hire, ok, server, timed, tolerances

NUMBERS = [f"n{at}" for at in range(20)]


def define(cam, prefix, numbers):
    tests = [f"{prefix}{at:02}" for at in range(100)]
    rule = {"invalidated_by": ["case"], "tolerances": tolerances(numbers)}
    for name in tests:
        ok(cam, "/requirements", {"name": name, "title": "A test", "rule": rule})
    return tests


def at_once(callers, work):
    with ThreadPoolExecutor(callers) as pool:
        return list(pool.map(lambda _: work(), range(callers)))


def tests_in(plan):
    return [item["tests"] for item in plan["items"]]


with server():
    eve, cam = hire("eve", "engineer"), hire("cam", "compliance")
    ok(cam, "/features", {"name": "case"})
    for name in ["mass"] + NUMBERS:
        ok(cam, "/features", {"name": name, "unit": "g"})

    add_line(eve, [f"L{at}" for at in range(1000)])
    ok(cam, "/reports", {"name": "P", "variant": "L0", "requirements": define(cam, "T", ["mass"])})
    timed("a covered line", eve, "/variants/L0/test-plan")

    def keep_asking():
        end, count = time.monotonic() + 15, 0
        while time.monotonic() < end:
            assert tests_in(ok(eve, "/variants/L0/test-plan")) == [[]] * 100
            count += 1
        return count

    for callers in [12, 16]:
        print(f"{sum(at_once(callers, keep_asking))} plans for {callers} callers", flush=True)

    # These requirements come first by name, and so fill the first page.
    models = [f"M{at}" for at in range(1000)]
    add_line(eve, models[:750], lambda at: changes_to(100, NUMBERS) if at == 0 else [])
    for name in models[750:]:
        ok(eve, "/variants", {"name": name, "parent": "M749", "changes": [{"feature": "case"}]})
    ok(cam, "/reports", {"name": "F", "variant": "M0", "failed": define(cam, "A", NUMBERS)})
    timed("a wide family", eve, "/variants/M0/test-plan")

    leaves = [{"model": name, "closes": [name]} for name in reversed(models[750:])]
    expected = [{"model": "M1", "closes": models[1:750]}] + leaves + [{"model": "M0", "closes": ["M0"]}]
    for callers in [1, 4]:
        plans = at_once(callers, lambda: timed(f"without M0, for {callers}", eve, "/variants/M0/test-plan?no_sample=M0"))
        assert [tests_in(plan) for plan in plans] == [[expected] * 100] * callers
