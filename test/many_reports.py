#!/usr/bin/env python3
"""A line of 1,000 approved variants has 50,000 reports for one requirement on its base. A
withdrawal, a revision and a correction all get through."""
from harness import DROP_RULE, add_line, hire, ok, server, sql

with server():
    eve, cam = hire("eve", "engineer"), hire("cam", "compliance")
    ok(cam, "/features", {"name": "mass", "unit": "g"})
    ok(cam, "/features", {"name": "case"})
    drop = {"title": "Drop test", "rule": DROP_RULE}
    ok(cam, "/requirements", {"name": "drop", **drop})

    models = [f"V{at}" for at in range(1000)]
    add_line(eve, models)
    ok(cam, "/reports", {"name": "R0", "variant": "V0", "requirements": ["drop"]})
    ids = [ok(cam, "/approvals", {"variant": name, "requirement": "drop"})["id"] for name in models]
    sql("""insert into report (name, variant, recorded_by)
           select 'R' || at, 'V0', 'cam' from generate_series(1, 49999) at order by at;
           insert into pass select name, 'drop' from report where name <> 'R0'""")

    assert ok(cam, "/reports/R0/withdrawal", {"reason": "Bad calibration"}) == {"moved": ids, "reopened": []}
    assert ok(cam, f"/approvals/{ids[999]}")["report"] == "R49999"

    revised = ok(cam, "/requirements/drop/revisions", {"replaces": 1, **drop})
    assert revised["approvals"] == {"moved": [], "reopened": []}

    corrected = ok(eve, "/variants/V1/corrections", {"changes": [{"feature": "case"}]})
    assert corrected["approvals"] == {"moved": [], "reopened": ids[1:]}
