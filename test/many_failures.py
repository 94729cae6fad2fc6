#!/usr/bin/env python3
"""A line of 1,000 approved variants has 50,000 passes on its base, and fails halfway down. Then
its lower half gets 50,000 more failures, and can still be retested."""
from harness import DROP_RULE, add_failures, add_line, hire, ok, server, sql

with server():
    eve, cam = hire("eve", "engineer"), hire("cam", "compliance")
    ok(cam, "/features", {"name": "mass", "unit": "g"})
    ok(cam, "/features", {"name": "case"})
    ok(cam, "/requirements", {"name": "drop", "title": "Drop test", "rule": DROP_RULE})

    def file(name, variant, outcome):
        return ok(cam, "/reports", {"name": name, "variant": variant, outcome: ["drop"]})["approvals"]

    def approve(variant):
        return ok(cam, "/approvals", {"variant": variant, "requirement": "drop"})

    def plan():
        return ok(eve, "/variants/V0/test-plan")["items"][0]["tests"]

    def doubt():
        return ok(eve, "/variants/V499/coverage")["covered"][0]["doubted_by"]

    models = [f"V{at}" for at in range(1000)]
    add_line(eve, models)
    file("P0", "V0", "requirements")
    ids = [approve(name)["id"] for name in models]
    sql("""insert into report (name, variant, recorded_by)
           select 'P' || at, 'V0', 'cam' from generate_series(1, 49999) at order by at;
           insert into pass select name, 'drop' from report where name <> 'P0'""")

    assert file("F1", "V500", "failed") == {"moved": [], "reopened": ids[500:]}
    assert plan() == [{"model": "V500", "closes": models[500:]}]
    assert doubt() == {"name": "F1", "tested": "V500"}

    sql("""insert into report (name, variant, has_failures, recorded_by)
           select 'G' || at, 'V' || 500 + at % 500, true, 'cam' from generate_series(0, 49999) at order by at""")
    add_failures("select name, 'drop' from report where name like 'G%'")
    assert plan() == [{"model": name, "closes": [name]} for name in reversed(models[500:])]
    assert doubt() == {"name": "G49999", "tested": "V999"}
    assert ok(eve, "/reports?failed=drop")["items"][0]["name"] == "F1"
    assert ok(eve, "/reports?failed=drop&variant=V0")["items"] == []

    assert file("retest", "V999", "requirements") == {"moved": [], "reopened": []}
    assert approve("V999")["report"] == "retest"
    assert file("F2", "V999", "failed") == {"moved": [], "reopened": [ids[999]]}
    assert ok(cam, "/reports/P0/withdrawal", {"reason": "Bad calibration"}) == {"moved": ids[:500], "reopened": []}
