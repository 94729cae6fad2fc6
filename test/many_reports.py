#!/usr/bin/env python3
"""A line of 1,000 approved variants has 50,000 reports for one requirement on its base. A
withdrawal, a revision and a correction all get through."""
from harness import hire, ok, server, sql

with server():
    eve, cam = hire("eve", "engineer"), hire("cam", "compliance")
    ok(cam, "/features", {"name": "mass", "unit": "g"})
    ok(cam, "/features", {"name": "case"})
    tolerance = {"feature": "mass", "limit": 5, "kind": "percent"}
    drop = {"title": "Drop test", "rule": {"invalidated_by": ["case"], "tolerances": [tolerance]}}
    ok(cam, "/requirements", {"name": "drop", **drop})

    models = [f"V{at}" for at in range(1000)]
    for parent, name in zip([None] + models, models):
        ok(eve, "/variants", {"name": name, "parent": parent, "changes": [{"feature": "mass", "value": 100}]})
    ok(cam, "/reports", {"name": "R0", "variant": "V0", "requirements": ["drop"]})
    ids = [ok(cam, "/approvals", {"variant": name, "requirement": "drop"})["id"] for name in models]
    sql("""insert into report (name, variant, recorded_by)
           select 'R' || at, 'V0', 'cam' from generate_series(1, 49999) at order by at;
           insert into pass select name, 'drop' from report where name <> 'R0'""")

    assert ok(cam, "/reports/R0/withdrawal", {"reason": "Bad calibration"}) == {"moved": ids, "reopened": []}
    assert ok(cam, f"/approvals/{ids[999]}")["report"] == "R49999"

    revised = ok(cam, "/requirements/drop/revisions", {"replaces": 1, **drop})
    assert revised["approvals"] == {"moved": [], "reopened": []}

    corrected = ok(eve, "/variants/V1/corrections", {"changes": [{"feature": "case"}]})
    assert corrected["approvals"] == {"moved": [], "reopened": ids[1:]}
