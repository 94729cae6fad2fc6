#!/usr/bin/env python3
"""Two copies of the server share a database. No approval outlasts a withdrawal, a correction, a
revision or a failure that it races."""
from concurrent.futures import ThreadPoolExecutor
from harness import PORT, call, changes_to, hire, ok, server, tolerances

with server(), server(PORT + 1), ThreadPoolExecutor(9) as pool:
    eve, cam = hire("eve", "engineer"), hire("cam", "compliance")
    rule = {"invalidated_by": [], "tolerances": []}
    ok(cam, "/requirements", {"name": "drop", "title": "Drop test", "rule": rule})
    ok(eve, "/variants", {"name": "base", "changes": []})

    def at_once(requests):
        sent = [pool.submit(call, *each, PORT + at % 2) for at, each in enumerate(requests)]
        return [reply.result() for reply in sent]

    def check_all_reopened(replies, affected):
        assert all(status == 201 or reply["code"] == "not_covered" for status, reply in replies), replies
        assert affected["reopened"] == sorted(reply["id"] for status, reply in replies if status == 201)
        assert ok(cam, "/approvals?status=approved")["items"] == []

    models = [f"M{at}" for at in range(8)]
    added = at_once([(eve, "/variants", {"name": m, "parent": "base", "changes": []}) for m in models])
    assert all(status == 201 for status, _ in added), added

    for turn in range(18):
        ok(cam, "/reports", {"name": f"R{turn}", "variant": "base", "requirements": ["drop"]})
        requests = [(cam, "/approvals", {"variant": m, "requirement": "drop"}) for m in models]
        requests.insert(turn % 9, (cam, f"/reports/R{turn}/withdrawal", {"reason": "Bad calibration"}))
        replies = at_once(requests)

        status, affected = replies.pop(turn % 9)
        assert status == 200, affected
        check_all_reopened(replies, affected)

    ok(cam, "/features", {"name": "mass", "unit": "g"})

    def allowing(grams):
        return {"title": "A test", "rule": {**rule, "tolerances": tolerances(["mass"], grams, "absolute")}}

    def weighing(grams):
        return {"changes": changes_to(grams, ["mass"])}

    for turn in range(27):
        base, test, models = f"B{turn}", f"T{turn}", [f"B{turn}.{at}" for at in range(8)]
        ok(cam, "/requirements", {"name": test, **allowing(5)})
        ok(eve, "/variants", {"name": base, **weighing(100)})
        for model in models:
            ok(eve, "/variants", {"name": model, "parent": base, **weighing(104)})
        ok(cam, "/reports", {"name": base, "variant": base, "requirements": [test]})

        requests = [(cam, "/approvals", {"variant": m, "requirement": test}) for m in models]
        correction = (eve, f"/variants/{base}/corrections", weighing(90))
        stricter = (cam, f"/requirements/{test}/revisions", {"replaces": 1, **allowing(1)})
        failure = (cam, "/reports", {"name": f"F{turn}", "variant": base, "failed": [test]})
        requests.insert(turn % 9, [correction, stricter, failure][turn // 9])
        replies = at_once(requests)

        status, changed = replies.pop(turn % 9)
        assert status == 201, changed
        check_all_reopened(replies, changed["approvals"])
