import keys { KeyChecks }
import tasks
import server/scenarios { set_peer }
import ./scene {
  define, design, emissions_rule, file, mass, server_keys, sign_off, try_to_approve, try_to_correct,
  try_to_revise, with_base_model, withdraw,
}

with scenarios
with Keys, KeyChecks = server_keys()

test "a withdrawal reopens just the approvals that have no other evidence" {
  with_base_model((eve, cam) => {
    design(eve, "B", "A", mass("104"))
    design(eve, "C", "B", mass("108"))
    file(cam, "RA", "A")
    file(cam, "RB", "B", ["drop", "emissions"])
    (a, b, c) = (sign_off(cam, "A"), sign_off(cam, "B"), sign_off(cam, "C"))
    dropped = sign_off(cam, "B", "drop")

    expect withdraw(cam, "RB").body == json.encode(Affected { moved: [b], reopened: [c, dropped] })
    expect eve.get("/approvals/{a}").int_at("history.size") == 1

    moved = eve.get("/approvals/{b}")
    expect moved.text_at("status") == "approved" and moved.text_at("report") == "RA"
    expect moved.text_at("history.1.step") == "moved"

    reopened = eve.get("/approvals/{c}")
    expect reopened.text_at("status") == "reopened" and reopened.text_at("history.0.report") == "RB"
    expect reopened.text_at("history.1.reason") == "Report RB was withdrawn."
  })
}

test "a reopened approval waits for a person, even once there's new evidence" {
  with_base_model((_, cam) => {
    file(cam, "R1", "A")
    id = sign_off(cam, "A")
    _ = withdraw(cam, "R1")
    expect try_to_approve(cam, "A").text_at("code") == "not_covered"

    file(cam, "R2", "A")
    expect cam.get("/approvals/{id}").text_at("status") == "reopened"
    expect sign_off(cam, "A") == id
    expect cam.get("/approvals/{id}").text_at("history.2.report") == "R2"
  })
}

test "an approval that races a withdrawal doesn't stand" {
  with_base_model((_, cam) => {
    file(cam, "R1", "A")
    statuses = simulate(only: [], () => tasks.map_index(2, i => {
      if i == 0 { withdraw(cam, "R1").status() } else { try_to_approve(cam, "A").status() }
    }))

    reopened = cam.get("/approvals?status=reopened").int_at("items.size")
    expect statuses == [200, if reopened == 1 { 201 } else { 409 }]
    expect cam.get("/approvals?status=approved").int_at("items.size") == 0
  })
}

test "two reports that are withdrawn at once don't stand in for each other" {
  with_base_model((_, cam) => {
    for name in ["R0", "R1"] { file(cam, name, "A") }
    id = sign_off(cam, "A")
    statuses = simulate(only: [], () => tasks.map_index(2, i => withdraw(cam, "R{i}").status()))
    expect statuses == [200, 200]
    expect cam.get("/approvals/{id}").text_at("status") == "reopened"
  })
}

test "a stricter rule reopens what it no longer allows, in every family" {
  with_base_model((eve, cam) => {
    design(eve, "B", "A", mass("104"))
    design(eve, "Y", none, mass("50"))
    design(eve, "Z", "Y", mass("52"))
    for base in ["A", "Y"] { file(cam, "R{base}", base) }
    (a, b, z) = (sign_off(cam, "A"), sign_off(cam, "B"), sign_off(cam, "Z"))

    revised = try_to_revise(cam, 1, emissions_rule.replace("5", "1"))
    expect revised.json_at("approvals") == json.encode(Affected { reopened: [b, z] })
    expect eve.get("/approvals/{a}").text_at("status") == "approved"
    expect eve.get("/approvals/{z}").int_at("history.1.revision") == 2
  })
}

test "an approval that races a stricter rule doesn't stand" {
  with_base_model((eve, cam) => {
    design(eve, "B", "A", mass("104"))
    file(cam, "R1", "A")
    stricter = emissions_rule.replace("5", "1")
    statuses = simulate(only: [], () => tasks.map_index(2, i => {
      if i == 0 {
        try_to_revise(cam, 1, stricter).status()
      } else {
        try_to_approve(cam, "B").status()
      }
    }))

    reopened = cam.get("/approvals?status=reopened").int_at("items.size")
    expect statuses == [201, if reopened == 1 { 201 } else { 409 }]
    expect cam.get("/approvals?status=approved").int_at("items.size") == 0
  })
}

test "a correction reopens the approvals of descendants that it cuts off" {
  with_base_model((eve, cam) => {
    design(eve, "B", "A", mass("101"))
    design(eve, "C", "B")
    file(cam, "R1", "A")
    id = sign_off(cam, "C")

    expect try_to_correct(eve, "B", mass("102")).json_at("approvals.reopened") == "[]"
    overlooked = each(mass("110"), `{"feature":"radio"}`)
    expect try_to_correct(eve, "B", overlooked).json_at("approvals.reopened") == "[{id}]"
  })
}

test "a correction moves or reopens the approvals of every requirement that it affects" {
  with_base_model((eve, cam) => {
    define(cam, "range", `{"invalidated_by":["radio"],"tolerances":[]}`)
    define(cam, "vibration", emissions_rule.replace(`"radio"`, ""))
    design(eve, "B", "A")
    design(eve, "C", "B")
    all: List<Text> = ["drop", "emissions", "range", "vibration"]
    file(cam, "RA", "A", all)
    ids = all.map(requirement => sign_off(cam, "C", requirement))
    file(cam, "RB", "B")

    corrected = try_to_correct(eve, "B", `{"feature":"radio"},` + mass("110"))
    expect corrected.json_at("approvals")
      == json.encode(Affected { moved: [ids[1]], reopened: [ids[2], ids[3]] })
    expect eve.get("/approvals/{ids[0]}").text_at("report") == "RA"
    expect eve.get("/approvals/{ids[1]}").text_at("report") == "RB"
    for id in ids[2..] {
      shown = eve.get("/approvals/{id}")
      expect shown.text_at("status") == "reopened"
        and shown.text_at("history.1.recorded_by") == "eve"
      expect shown.text_at("history.1.reason") == "Variant B was corrected."
    }
  })
}

test "an approval that races a correction doesn't stand" {
  with_base_model((eve, cam) => {
    design(eve, "B", "A")
    file(cam, "R1", "A")
    replies = simulate(only: [], () => tasks.map_index(2, i => {
      if i == 0 { try_to_correct(eve, "B", mass("110")) } else { try_to_approve(cam, "B") }
    }))

    if replies[1].status() == 201 {
      expect replies[0].json_at("approvals.reopened") == "[{replies[1].int_at("id")}]"
    } else {
      expect replies[1].text_at("code") == "not_covered"
      expect replies[0].json_at("approvals.reopened") == "[]"
    }

    expect cam.get("/approvals?status=approved").int_at("items.size") == 0
  })
}

test "a correction and a revision at once reopen an approval that neither would alone" {
  with_base_model((eve, cam) => {
    design(eve, "B", "A")
    file(cam, "R1", "A")
    id = sign_off(cam, "B")
    stricter = emissions_rule.replace("5", "1")
    replies = simulate(only: [], () => tasks.map_index(2, i => {
      if i == 0 { try_to_correct(eve, "B", mass("104")) } else { try_to_revise(cam, 1, stricter) }
    }))

    expect replies.map(reply => reply.json_at("approvals.reopened")).sorted() == ["[{id}]", "[]"]
    expect cam.get("/approvals/{id}").text_at("status") == "reopened"
  })
}

test "a withdrawal doesn't move an approval to a report that a correction is cutting off" {
  with_base_model((eve, cam) => {
    design(eve, "B", "A")
    for tested in ["A", "B"] { file(cam, "R{tested}", tested) }
    id = sign_off(cam, "B")
    replies = simulate(only: [], () => tasks.map_index(2, i => {
      if i == 0 { try_to_correct(eve, "B", mass("110")) } else { withdraw(cam, "RB") }
    }))

    expect replies.map(reply => reply.status()) == [201, 200]
    expect cam.get("/approvals/{id}").text_at("status") == "reopened"
  })
}

// A slow database stands in for a large family: the withdrawal takes many seconds.
test "a long withdrawal gets through while someone keeps approving on its report" {
  with_base_model((_, cam) => {
    all = List.filled_by(100, at => "T{at}")
    for name in all { define(cam, name, emissions_rule) }
    file(cam, "R1", "A", all)

    set_peer("sql", :slow(50ms))
    (withdrawal, _) = tasks.all(
      () => withdraw(cam, "R1"),
      () => {
        for name in all {
          if try_to_approve(cam, "A", name).status() != 201 { break }
        }
      },
    )

    set_peer("sql", :ok)
    expect withdrawal.status() == 200
    expect withdrawal.int_at("reopened.size") < all.size
    expect cam.get("/approvals?status=approved").int_at("items.size") == 0
  })
}
