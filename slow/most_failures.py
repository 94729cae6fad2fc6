#!/usr/bin/env python3
"""Times each route on the longest line, when every model has failed 100 requirements and passed
them again, and has a withdrawn report of each kind too. It needs the same as largest.py."""
import os, sys

sys.path.insert(0, os.path.join(os.path.dirname(__file__), "..", "test"))
from harness import add_failures, add_line_in_bulk, changes_to, hire, ok, server, sql, timed, tolerances

NUMBERS, TESTS = [f"n{at:063}" for at in range(20)], [f"t{at:063}" for at in range(100)]
RULE = {"invalidated_by": [], "tolerances": tolerances(NUMBERS, limit=10)}


def file_from_m2_on(prefix, table, stands):
    sql(f"""insert into report (name, variant, has_failures, recorded_by)
            select '{prefix}' || lpad(position::text, 63, '0'), name, {table == "failure"}, 'cam'
            from variant where position >= 2 order by position;
            insert into withdrawal select name, 'Bad calibration', 'cam' from report where name like '{prefix}%' and not {stands}""")
    rows = f"select report.name, requirement.name from report, requirement where report.name like '{prefix}%'"
    if table == "failure":
        add_failures(rows)
    else:
        sql(f"insert into pass {rows}")


with server():
    eve, cam = hire("eve", "engineer"), hire("cam", "compliance")
    for name in NUMBERS:
        ok(cam, "/features", {"name": name, "unit": "g"})
    for name in TESTS:
        ok(cam, "/requirements", {"name": name, "title": "A test", "rule": RULE})
    add_line_in_bulk(eve, 1000, changes_to(100, NUMBERS))
    ok(cam, "/reports", {"name": "first", "variant": "M0", "requirements": TESTS})

    file_from_m2_on("A", "failure", stands=False)
    file_from_m2_on("B", "pass", stands=False)
    file_from_m2_on("C", "failure", stands=True)
    covered = timed("coverage with doubts", eve, "/variants/M1/coverage")["covered"]
    assert [entry["doubted_by"]["tested"] for entry in covered] == ["M999"] * 100
    assert len(timed("coverage with gaps", eve, "/variants/M999/coverage")["gaps"]) == 100
    plan = timed("a plan that retests every model", eve, "/variants/M0/test-plan")
    assert [len(item["tests"]) for item in plan["items"]] == [998] * 100
    timed("a page of failures", eve, f"/reports?failed={TESTS[0]}")

    file_from_m2_on("D", "pass", stands=True)
    plan = timed("a plan with nothing to retest", eve, "/variants/M0/test-plan")
    assert [item["tests"] for item in plan["items"]] == [[]] * 100
    timed("an approval", cam, "/approvals", {"variant": "M999", "requirement": TESTS[0]})
    sql("""insert into approval (variant, requirement, report)
           select variant, requirement, name from report join pass on pass.report = name where name not like 'B%'
           on conflict do nothing""")
    failure = timed("a failure above 100,000 approvals", cam, "/reports", {"name": "last", "variant": "M0", "failed": TESTS})
    assert len(failure["approvals"]["reopened"]) == 100
