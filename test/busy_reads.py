#!/usr/bin/env python3
"""Every read that loads a family gives sixteen callers at once the answer that it gives one. The
family is a line of 1,000, and each has the most changes that it can."""
from concurrent.futures import ThreadPoolExecutor
from harness import add_line_in_bulk, call, hire, ok, server, sql, tolerances

NUMBERS, TESTS = [f"n{at:063}" for at in range(200)], [f"T{at}" for at in range(30)]
RULE = {"invalidated_by": [], "tolerances": tolerances(NUMBERS[:1])}

with server(), ThreadPoolExecutor(16) as pool:
    eve, cam = hire("eve", "engineer"), hire("cam", "compliance")
    for name in NUMBERS:
        ok(cam, "/features", {"name": name, "unit": "g"})
    for name in TESTS:
        ok(cam, "/requirements", {"name": name, "title": "A test", "rule": RULE})
    add_line_in_bulk(eve, 1000, [])
    sql("""alter table design_change disable trigger correction_cuts_off_no_approval;
           insert into design_change (variant, feature, value, recorded_by)
           select variant.name, feature.name, 100, 'eve' from variant, feature;
           alter table design_change enable trigger correction_cuts_off_no_approval;
           analyze""")
    ok(cam, "/reports", {"name": "R", "variant": "M0", "requirements": TESTS[::2]})
    approval = ok(cam, "/approvals", {"variant": "M999", "requirement": TESTS[0]})["id"]

    for path in [
        "/variants/M0/test-plan",
        "/variants/M0/test-plan?no_sample=M0",
        "/variants/M999/coverage",
        f"/approvals/{approval}",
    ]:
        alone = ok(eve, path)
        for status, reply in pool.map(lambda _: call(eve, path), range(16)):
            assert status == 200 and reply == alone, (path, status, reply)
