#!/usr/bin/env python3
"""Times a plan that has to do without the long line from which 500 models descend, so that each
needs a test of its own. It needs the same as largest.py."""
import os, sys

sys.path.insert(0, os.path.join(os.path.dirname(__file__), "..", "test"))
from harness import add_line, changes_to, hire, ok, server, timed, tolerances

NUMBERS, TESTS = [f"n{at:063}" for at in range(20)], [f"t{at:063}" for at in range(100)]
RULE = {"invalidated_by": [], "tolerances": tolerances(NUMBERS, kind="absolute")}
MODELS = [f"M{at}" for at in range(1000)]
LINE, LEAVES = MODELS[:500], MODELS[500:]


def plans(label, eve, no_sample):
    query = "&".join(f"no_sample={name}" for name in no_sample)
    return [item["tests"] for item in timed(label, eve, f"/variants/M0/test-plan?{query}")["items"]]


with server():
    eve, cam = hire("eve", "engineer"), hire("cam", "compliance")
    for name in NUMBERS:
        ok(cam, "/features", {"name": name, "unit": "g"})
    for name in TESTS:
        ok(cam, "/requirements", {"name": name, "title": "A test", "rule": RULE})

    # M0 reaches the rest of the line, and all of those reach the leaves, but M0 doesn't.
    add_line(eve, LINE, lambda at: changes_to(100 if at == 0 else 105, NUMBERS))
    for name in LEAVES:
        ok(eve, "/variants", {"name": name, "parent": LINE[-1], "changes": changes_to(110, NUMBERS)})

    shortest = [{"model": "M1", "closes": MODELS[1:]}, {"model": "M0", "closes": ["M0"]}]
    assert plans("a plan with every sample", eve, []) == [shortest] * 100
    assert plans("a plan with no samples", eve, MODELS) == [shortest] * 100
    one_each = [{"model": name, "closes": [name]} for name in reversed(LEAVES)]
    assert plans("a plan with samples of just the leaves", eve, LINE) == [one_each + [{"model": "M0", "closes": LINE}]] * 100
