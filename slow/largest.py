#!/usr/bin/env python3
"""Fills one family to the service's limits, and times each route on it. Takes a few minutes.

Needs psql, the built program in PROGRAM, a free PORT and an empty database in DATABASE_URL.
"""
import os, sys, time
from concurrent.futures import ThreadPoolExecutor

sys.path.insert(0, os.path.join(os.path.dirname(__file__), "..", "test"))
from harness import add_line, call, hire, ok, server, sql, timed, tolerances


def names(prefix, count):
    return [f"{prefix}{at:063}" for at in range(count)]


NUMBERS, PARTS, TESTS, MODELS = names("n", 100), names("p", 100), names("t", 500), names("m", 1000)
BASE, LAST, NOTE = MODELS[0], MODELS[-1], "x" * 500
RULE = {"invalidated_by": PARTS, "tolerances": tolerances(NUMBERS[:20], limit=10)}


def changes(value):
    return [{"feature": name, "value": value, "note": NOTE} for name in NUMBERS]


def fill(eve, cam):
    """Makes one line of descent in which every report carries, which is the most work."""
    for name in NUMBERS:
        ok(cam, "/features", {"name": name, "unit": "g"})
    for name in PARTS:
        ok(cam, "/features", {"name": name})
    for name in TESTS:
        ok(cam, "/requirements", {"name": name, "title": NOTE, "rule": RULE})
    add_line(eve, MODELS[:-1], lambda at: changes(10_000 + at))
    timed("a variant", eve, "/variants", {"name": LAST, "parent": MODELS[-2], "changes": changes(10_999)})
    timed("a correction under no approvals", eve, f"/variants/{LAST}/corrections", {"changes": changes(11_000)})

    for token, path, body, code in [
        (cam, "/requirements", {"name": "x", "title": "x", "rule": RULE}, "too_many_requirements"),
        (eve, "/variants", {"name": "x", "parent": BASE, "changes": []}, "family_full"),
        (eve, f"/variants/{LAST}/corrections", {"changes": changes(1)[:1]}, "too_many_changes"),
    ]:
        assert call(token, path, body)[1]["code"] == code


with server():
    eve, cam = hire("eve", "engineer"), hire("cam", "compliance")
    fill(eve, cam)

    plan = timed("a page of the test plan", eve, f"/variants/{BASE}/test-plan")
    assert [item["tests"] for item in plan["items"]] == [[{"model": BASE, "closes": MODELS}]] * 100

    for at in range(5):
        ok(cam, "/reports", {"name": f"R{at}", "variant": BASE, "requirements": TESTS[at::5]})
    assert len(timed("coverage", eve, f"/variants/{LAST}/coverage")["covered"]) == 500
    timed("an approval", cam, "/approvals", {"variant": LAST, "requirement": TESTS[0]})

    sql("""insert into approval (variant, requirement, report)
           select name, requirement, report from variant, pass on conflict do nothing""")
    harmless = {"changes": changes(10_001)}
    corrected = timed("a correction that leaves 500,000 approvals standing", eve, f"/variants/{MODELS[2]}/corrections", harmless)
    assert corrected["approvals"] == {"moved": [], "reopened": []}

    failure = timed("a failure under 100,000 approvals", cam, "/reports", {"name": "F", "variant": BASE, "failed": TESTS[::5]})
    assert len(failure["approvals"]["reopened"]) == 100_000
    timed("a failure's withdrawal", cam, "/reports/F/withdrawal", {"reason": NOTE})
    sql("update approval set report = 'R0' where report is null")

    ok(cam, "/reports", {"name": "spare", "variant": MODELS[500], "requirements": TESTS[::5]})
    affected = timed("a withdrawal under 100,000 approvals", cam, "/reports/R0/withdrawal", {"reason": NOTE})
    assert len(affected["moved"]) == len(affected["reopened"]) == 50_000

    revised = timed("a revision that leaves its approvals standing", cam, f"/requirements/{TESTS[1]}/revisions", {"replaces": 1, "title": NOTE, "rule": RULE})
    assert revised["approvals"] == {"moved": [], "reopened": []}

    stricter = {"replaces": 2, "title": NOTE, "rule": {**RULE, "invalidated_by": NUMBERS}}
    revised = timed("a revision", cam, f"/requirements/{TESTS[1]}/revisions", stricter)
    assert len(revised["approvals"]["reopened"]) == 999

    overlooked = {"changes": [{"feature": PARTS[-1]}]}
    ok(cam, "/reports", {"name": "retest", "variant": MODELS[1], "requirements": TESTS[:1]})
    with ThreadPoolExecutor(1) as pool:
        correction = pool.submit(timed, "a correction under 450,000 approvals, while more are granted", eve, f"/variants/{MODELS[1]}/corrections", overlooked)
        for model in MODELS[1:500]:
            if correction.done():
                break
            ok(cam, "/approvals", {"variant": model, "requirement": TESTS[0]})
            time.sleep(1)
        assert correction.done(), "the correction had to wait for every approval"
    assert len(correction.result()["approvals"]["reopened"]) == 399 * 999
    assert len(timed("coverage with gaps", eve, f"/variants/{LAST}/coverage")["gaps"]) == 400
    timed("a page of reopened approvals", eve, "/approvals?status=reopened")

    # Every feature of every rule is corrected after filing, with the notes that take the most JSON.
    tested, longest = MODELS[-2], "\x01" * 500
    for at in range(5):
        timed("a report", cam, "/reports", {"name": f"S{at}", "variant": tested, "requirements": TESTS[at::5]})
    approval = ok(cam, "/approvals", {"variant": tested, "requirement": TESTS[2]})
    for model, made in [(MODELS[-3], [{"feature": name} for name in PARTS]), (tested, changes(10_998))]:
        ok(eve, f"/variants/{model}/corrections", {"changes": [{**change, "note": longest} for change in made]})
    covered = timed("coverage with the most corrections", eve, f"/variants/{tested}/coverage")["covered"]
    assert sorted(len(entry["corrected_since_filing"]) for entry in covered) == [100] + [120] * 499
    shown = timed("an approval with the most corrections", eve, f"/approvals/{approval['id']}")
    assert len(shown["corrected_since_filing"]) == 120
