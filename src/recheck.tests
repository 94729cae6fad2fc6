// What a recheck decides. races.tests has writes that overlap one, and waiting.tests has those who
// wait behind a long one.
import keys { KeyChecks }
import server/scenarios
import ./scene {
  define, design, emissions_rule, file_pass, mass, server_keys, sign_off, try_to_approve,
  try_to_correct, try_to_revise, with_base_model, withdraw,
}

with scenarios
with Keys, KeyChecks = server_keys()

test "a withdrawal reopens just the approvals that have no other evidence" {
  with_base_model((eve, cam) => {
    design(eve, "B", "A", mass("104"))
    design(eve, "C", "B", mass("108"))
    file_pass(cam, "RA", "A")
    file_pass(cam, "RB", "B", ["audit", "emissions"])
    (a, b, c) = (sign_off(cam, "A"), sign_off(cam, "B"), sign_off(cam, "C"))
    audited = sign_off(cam, "B", "audit")

    expect withdraw(cam, "RB").body == json.encode(Affected { moved: [b], reopened: [c, audited] })
    expect eve.get("/approvals/{a}").int_at("history.size") == 1

    moved = eve.get("/approvals/{b}")
    expect moved.text_at("status") == "approved" and moved.text_at("report") == "RA"
    expect moved.text_at("history.1.step") == "moved"

    reopened = eve.get("/approvals/{c}")
    expect reopened.text_at("status") == "reopened" and reopened.text_at("history.0.report") == "RB"
    expect reopened.text_at("history.1.reason") == "Report RB was withdrawn."
  })
}

test "a reopened approval waits for a person, even once there's new evidence" {
  with_base_model((_, cam) => {
    file_pass(cam, "R1", "A")
    id = sign_off(cam, "A")
    _ = withdraw(cam, "R1")
    expect try_to_approve(cam, "A").text_at("code") == "not_covered"

    file_pass(cam, "R2", "A")
    expect cam.get("/approvals/{id}").text_at("status") == "reopened"
    expect sign_off(cam, "A") == id
    expect cam.get("/approvals/{id}").text_at("history.2.report") == "R2"
  })
}

test "a stricter rule reopens what it no longer allows, in every family" {
  with_base_model((eve, cam) => {
    design(eve, "B", "A", mass("104"))
    design(eve, "Y", none, mass("50"))
    design(eve, "Z", "Y", mass("52"))
    for base in ["A", "Y"] { file_pass(cam, "R{base}", base) }
    (a, b, z) = (sign_off(cam, "A"), sign_off(cam, "B"), sign_off(cam, "Z"))

    revised = try_to_revise(cam, 1, emissions_rule.replace("5", "1"))
    expect revised.json_at("approvals") == json.encode(Affected { reopened: [b, z] })
    expect eve.get("/approvals/{a}").text_at("status") == "approved"
    expect eve.get("/approvals/{z}").int_at("history.1.revision") == 2
  })
}

test "a correction reopens the approvals of descendants that it cuts off" {
  with_base_model((eve, cam) => {
    design(eve, "B", "A", mass("101"))
    design(eve, "C", "B")
    file_pass(cam, "R1", "A")
    id = sign_off(cam, "C")

    expect try_to_correct(eve, "B", mass("102")).json_at("approvals.reopened") == "[]"
    overlooked = each(mass("110"), `{"feature":"radio"}`)
    expect try_to_correct(eve, "B", overlooked).json_at("approvals.reopened") == "[{id}]"
  })
}

test "a correction moves or reopens the approvals of every requirement that it affects" {
  with_base_model((eve, cam) => {
    define(cam, "range", `{"invalidated_by":["radio"],"tolerances":[]}`)
    define(cam, "vibration", emissions_rule.replace(`"radio"`, ""))
    design(eve, "B", "A")
    design(eve, "C", "B")
    all: List<Text> = ["audit", "emissions", "range", "vibration"]
    file_pass(cam, "RA", "A", all)
    ids = all.map(requirement => sign_off(cam, "C", requirement))
    file_pass(cam, "RB", "B")

    corrected = try_to_correct(eve, "B", `{"feature":"radio"},` + mass("110"))
    expect corrected.json_at("approvals")
      == json.encode(Affected { moved: [ids[1]], reopened: [ids[2], ids[3]] })
    expect eve.get("/approvals/{ids[0]}").text_at("report") == "RA"
    expect eve.get("/approvals/{ids[1]}").text_at("report") == "RB"
    for id in ids[2..] {
      shown = eve.get("/approvals/{id}")
      expect shown.text_at("status") == "reopened"
        and shown.text_at("history.1.recorded_by") == "eve"
      expect shown.text_at("history.1.reason") == "Variant B was corrected."
    }
  })
}
