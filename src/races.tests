// However a recheck overlaps another write, no approval is left without usable evidence.
import keys { KeyChecks }
import tasks
import server/scenarios { Reply, TestClient }
import ./scene {
  design, emissions_rule, file_pass, mass, server_keys, sign_off, try_to_approve, try_to_correct,
  try_to_revise, with_base_model, withdraw,
}

with scenarios
with Keys, KeyChecks = server_keys()

test "an approval that races a withdrawal doesn't stand" {
  with_base_model((_, cam) => {
    file_pass(cam, "R1", "A")
    statuses = simulate(only: [], () => tasks.map_index(2, i => {
      if i == 0 { withdraw(cam, "R1").status() } else { try_to_approve(cam, "A").status() }
    }))

    reopened = cam.get("/approvals?status=reopened").int_at("items.size")
    expect statuses == [200, if reopened == 1 { 201 } else { 409 }]
    expect cam.get("/approvals?status=approved").int_at("items.size") == 0
  })
}

test "two reports that are withdrawn at once don't stand in for each other" {
  with_base_model((_, cam) => {
    for name in ["R0", "R1"] { file_pass(cam, name, "A") }
    id = sign_off(cam, "A")
    statuses = simulate(only: [], () => tasks.map_index(2, i => withdraw(cam, "R{i}").status()))
    expect statuses == [200, 200]
    expect cam.get("/approvals/{id}").text_at("status") == "reopened"
  })
}

test "an approval that races a stricter rule doesn't stand" {
  with_base_model((eve, cam) => {
    design(eve, "B", "A", mass("104"))
    file_pass(cam, "R1", "A")
    stricter = emissions_rule.replace("5", "1")
    statuses = simulate(only: [], () => tasks.map_index(2, i => {
      if i == 0 {
        try_to_revise(cam, 1, stricter).status()
      } else {
        try_to_approve(cam, "B").status()
      }
    }))

    reopened = cam.get("/approvals?status=reopened").int_at("items.size")
    expect statuses == [201, if reopened == 1 { 201 } else { 409 }]
    expect cam.get("/approvals?status=approved").int_at("items.size") == 0
  })
}

test "an approval that races a correction doesn't stand" {
  with_base_model((eve, cam) => {
    design(eve, "B", "A")
    file_pass(cam, "R1", "A")
    replies = simulate(only: [], () => tasks.map_index(2, i => {
      if i == 0 { try_to_correct(eve, "B", mass("110")) } else { try_to_approve(cam, "B") }
    }))

    if replies[1].status() == 201 {
      expect replies[0].json_at("approvals.reopened") == "[{replies[1].int_at("id")}]"
    } else {
      expect replies[1].text_at("code") == "not_covered"
      expect replies[0].json_at("approvals.reopened") == "[]"
    }

    expect cam.get("/approvals?status=approved").int_at("items.size") == 0
  })
}

test "a correction and a revision at once reopen an approval that neither would alone" {
  with_base_model((eve, cam) => {
    design(eve, "B", "A")
    file_pass(cam, "R1", "A")
    id = sign_off(cam, "B")
    stricter = emissions_rule.replace("5", "1")
    replies = simulate(only: [], () => tasks.map_index(2, i => {
      if i == 0 { try_to_correct(eve, "B", mass("104")) } else { try_to_revise(cam, 1, stricter) }
    }))

    expect replies.map(reply => reply.json_at("approvals.reopened")).sorted() == ["[{id}]", "[]"]
    expect cam.get("/approvals/{id}").text_at("status") == "reopened"
  })
}

test "a withdrawal doesn't move an approval to a report that a correction is cutting off" {
  with_base_model((eve, cam) => {
    design(eve, "B", "A")
    for tested in ["A", "B"] { file_pass(cam, "R{tested}", tested) }
    id = sign_off(cam, "B")
    replies = simulate(only: [], () => tasks.map_index(2, i => {
      if i == 0 { try_to_correct(eve, "B", mass("110")) } else { withdraw(cam, "RB") }
    }))

    expect replies.map(reply => reply.status()) == [201, 200]
    expect cam.get("/approvals/{id}").text_at("status") == "reopened"
  })
}

fn try_to_fail(cam: TestClient, name: Str, variant: Str) -> Reply {
  scene.try_to_file(cam, name, variant, [], ["emissions"])
}

test "an approval that races a failure doesn't stand, even on a model that's just been added" {
  with_base_model((eve, cam) => {
    design(eve, "B", "A")
    file_pass(cam, "R1", "A")
    (failure, approval) = simulate(
      only: [],
      () => tasks.all(
        () => try_to_fail(cam, "F1", "B"),
        () => {
          design(eve, "C", "B")
          try_to_approve(cam, "C")
        },
      ),
    )

    if approval.status() == 201 {
      expect failure.json_at("approvals.reopened") == "[{approval.int_at("id")}]"
    } else {
      expect approval.text_at("code") == "not_covered"
      expect failure.json_at("approvals.reopened") == "[]"
    }

    expect cam.get("/approvals?status=approved").int_at("items.size") == 0
  })
}

test "a withdrawal or a correction doesn't move an approval to a pass that a failure is blocking" {
  is_withdrawal = each(true, false)
  with_base_model((eve, cam) => {
    for (name, parent) in [("B", "A"), ("C", "B")] { design(eve, name, parent) }
    design(eve, "D", "C", mass("100"))
    for tested in ["A", "C"] { file_pass(cam, "R{tested}", tested) }
    id = sign_off(cam, "D")
    (failure, other) = simulate(
      only: [],
      () => tasks.all(
        () => try_to_fail(cam, "F1", "B"),
        () => if is_withdrawal {
          withdraw(cam, "RC")
        } else {
          try_to_correct(eve, "C", mass("110"))
        },
      ),
    )

    expect failure.status() == 201 and other.status() == if is_withdrawal { 200 } else { 201 }
    expect cam.get("/approvals/{id}").text_at("status") == "reopened"
  })
}
