import keys { KeyChecks }
import tasks
import server/scenarios
import ./scene { design, file_pass, mass, server_keys, sign_off, try_to_approve, with_base_model }

with scenarios
with Keys, KeyChecks = server_keys()

test "compliance staff approve a variant on borrowed evidence" {
  with_base_model((eve, cam) => {
    design(eve, "B", "A", mass("105"))
    file_pass(cam, "R1", "A")
    expect try_to_approve(eve, "B").status() == 403

    shown = eve.get("/approvals/{sign_off(cam, "B")}")
    expect shown.text_at("status") == "approved" and shown.text_at("report") == "R1"
    expect shown.text_at("history.0.recorded_by") == "cam"
    expect eve.get("/approvals?variant=B&status=approved").int_at("items.size") == 1
    expect eve.get("/approvals?variant=A").int_at("items.size") == 0
    expect eve.get("/approvals?status=reopened").int_at("items.size") == 0
  })
}

test "a gap can't be approved" {
  with_base_model((eve, cam) => {
    design(eve, "B", "A", mass("106"))
    file_pass(cam, "R1", "A")
    expect try_to_approve(cam, "B").text_at("code") == "not_covered"
    expect try_to_approve(cam, "A", "audit").text_at("code") == "not_covered"
    expect cam.get("/approvals").int_at("items.size") == 0
  })
}

test "when two people approve at once, there's one approval" {
  with_base_model((_, cam) => {
    file_pass(cam, "R1", "A")
    statuses = tasks.map_index(2, _ => try_to_approve(cam, "A").status())
    expect statuses.sorted() == [201, 409]
    id = cam.get("/approvals").int_at("items.0.id")
    expect cam.get("/approvals/{id}").int_at("history.size") == 1
  })
}
