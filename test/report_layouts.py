#!/usr/bin/env python3
"""However the reports lie along the longest line, and whichever are withdrawn, every kind of
recheck gets through and leaves each approval on the right one.

Each layout has its own requirement, with the most tolerances and the longest names. An argument
sets how many reports each has.
"""
import random, sys
from harness import add_line_in_bulk, changes_to, hire, ok, server, sql, tolerances

COUNT = int(sys.argv[1]) if sys.argv[1:] else 20_000
SIZE, CUT = 1000, 600
rng = random.Random(1)

# Each gives a report's model, and whether it stands.
LAYOUTS = {
    "on-the-base": lambda: (0, True),
    "on-the-last": lambda: (SIZE - 1, True),
    "all-along": lambda: (rng.randrange(SIZE), rng.random() < 0.5),
    "mostly-withdrawn": lambda: (rng.randrange(SIZE), rng.random() < 0.001),
}


def report_name(layout, at):
    return f"{layout}{at:0{64 - len(layout)}}"


def file_all(layout, reports):
    for start in range(0, len(reports), 10_000):
        batch = enumerate(reports[start : start + 10_000], start)
        rows = ",".join(f"('{report_name(layout, at)}', {model}, {stands})" for at, (model, stands) in batch)
        sql(f"""create temp table drawn (name, model, stands) as values {rows};
                insert into report (name, variant, recorded_by) select name, 'M' || model, 'cam' from drawn order by name;
                insert into pass select name, '{layout}' from drawn;
                insert into withdrawal select name, 'Bad calibration', 'cam' from drawn where not stands""")


def resting_on(token):
    found, page = {}, ok(token, "/approvals")
    while True:
        found.update({(item["requirement"], int(item["variant"][1:])): item.get("report") for item in page["items"]})
        if "next" not in page:
            return found
        page = ok(token, f"/approvals?after={page['next']}")


with server():
    eve, cam = hire("eve", "engineer"), hire("cam", "compliance")
    numbers = [f"n{at:063}" for at in range(20)]
    for name in numbers:
        ok(cam, "/features", {"name": name, "unit": "g"})
    ok(cam, "/features", {"name": "case"})
    requirement = {"title": "A test", "rule": {"invalidated_by": ["case"], "tolerances": tolerances(numbers)}}
    for layout in LAYOUTS:
        ok(cam, "/requirements", {"name": layout, **requirement})

    add_line_in_bulk(eve, SIZE, changes_to(100, numbers))
    ok(cam, "/reports", {"name": "first", "variant": "M0", "requirements": list(LAYOUTS)})
    sql("insert into approval (variant, requirement, report) select name, requirement, report from variant, pass")

    newest = {}
    for layout, draw in LAYOUTS.items():
        reports = [draw() for _ in range(COUNT)]
        file_all(layout, reports)
        newest.update({(layout, model): report_name(layout, at) for at, (model, stands) in enumerate(reports) if stands})

    def nearest_reports(cut):
        def nearest(layout, model):
            line = range(model, cut - 1 if model >= cut else -1, -1)
            return next((newest[layout, tested] for tested in line if (layout, tested) in newest), None)

        return {(layout, model): nearest(layout, model) for layout in LAYOUTS for model in range(SIZE)}

    for layout in LAYOUTS:
        ok(cam, f"/requirements/{layout}/revisions", {"replaces": 1, **requirement})
    assert set(resting_on(cam).values()) == {"first"}

    ok(cam, "/reports/first/withdrawal", {"reason": "Bad calibration"})
    assert resting_on(cam) == nearest_reports(cut=0)

    ok(eve, f"/variants/M{CUT}/corrections", {"changes": [{"feature": "case"}]})
    assert resting_on(cam) == nearest_reports(cut=CUT)
