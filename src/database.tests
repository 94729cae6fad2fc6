// No route sends these statements, so the tests send them straight to the database.
import keys { KeyChecks }
import server/scenarios
import ./scene {
  design, emissions_rule, file_pass, refusal_of, server_keys, sign_off, try_to_revise,
  with_base_model, withdraw,
}

with scenarios
with Keys, KeyChecks = server_keys()

test "the database refuses a withdrawal that leaves an approval resting on the report" {
  with_base_model((_, cam) => {
    file_pass(cam, "R1", "A")
    _ = sign_off(cam, "A")
    expect refusal_of("insert into withdrawal values ('R1', 'Why not', 'cam')")
      .contains("approval_has_standing_report")
  })
}

test "the database refuses to rewrite the record" {
  with_base_model((eve, cam) => {
    design(eve, "B", "A")
    file_pass(cam, "R1", "A")
    _ = sign_off(cam, "A")
    _ = withdraw(cam, "R1")
    scene.file_failure(cam, "F1", "A")

    expect refusal_of("update variant set recorded_by = 'cam'").contains("variant_is_final")
    expect refusal_of("update design_change set value = 1").contains("design_change_is_final")
    expect refusal_of("update revision set title = 'x'").contains("revision_is_final")
    expect refusal_of("update report set variant = 'B'").contains("report_is_final")
    expect refusal_of("update pass set requirement = 'audit'").contains("pass_is_final")
    expect refusal_of("update failure set requirement = 'audit'").contains("failure_is_final")
    expect refusal_of("update withdrawal set reason = 'x'").contains("withdrawal_is_final")
    expect refusal_of("update approval_event set revision = 2").contains("approval_event_is_final")

    expect refusal_of("delete from variant where name = 'B'").contains("variant_is_kept")
    expect refusal_of("delete from design_change").contains("design_change_is_kept")
    expect refusal_of("delete from revision").contains("revision_is_kept")
    expect refusal_of("delete from pass").contains("pass_is_kept")
    expect refusal_of("delete from failure").contains("failure_is_kept")
    expect refusal_of("delete from withdrawal").contains("withdrawal_is_kept")
    expect refusal_of("delete from approval_event").contains("approval_event_is_kept")
  })
}

test "the database refuses to change what the record refers to" {
  with_base_model((eve, cam) => {
    design(eve, "B", "A")
    file_pass(cam, "R1", "A", ["audit", "emissions"])
    _ = sign_off(cam, "A")

    expect refusal_of("update approval set variant = 'B'").contains("approval_keeps_its_subject")
    expect refusal_of("update approval set requirement = 'audit'")
      .contains("approval_keeps_its_subject")
    expect refusal_of("update feature set unit = 'kg' where name = 'mass'")
      .contains("feature_is_final")

    // Only a rule's JSON names the radio, so no foreign key keeps it.
    expect refusal_of("update feature set name = 'x' where name = 'radio'")
      .contains("feature_is_final")
    expect refusal_of("delete from feature where name = 'radio'").contains("feature_is_kept")

    expect refusal_of("update account set name = 'x' where name = 'eve'")
      .contains("recorded_by_fkey")
    expect refusal_of("delete from account where name = 'cam'").contains("recorded_by_fkey")
  })
}

test "the database keeps a requirement's latest revision in force" {
  with_base_model((_, cam) => {
    expect try_to_revise(cam, 1, emissions_rule).status() == 201
    rule = "latest_revision_is_in_force"
    expect refusal_of("update requirement set revision = 1").contains(rule)
    expect refusal_of("update requirement set revision = revision + 1").contains(rule)
    expect refusal_of("""
      insert into revision select name, 3, title, rule, 'cam' from revision where revision = 2
      """)
      .contains(rule)
  })
}

test "a report or an approval can't be deleted, even if nothing refers to it" {
  with_base_model((_, cam) => {
    file_pass(cam, "R1", "A")
    expect cam.delete("/reports/R1").status() == 405
    expect refusal_of("delete from report").contains("pass_report_fkey")
    expect not refusal_of("truncate report cascade").is_empty()  // This refusal names no rule.
    expect cam.get("/reports/R1").status() == 200

    scene.seed("insert into report (name, variant, recorded_by) values ('R2', 'A', 'cam')")
    expect refusal_of("delete from report where name = 'R2'").contains("report_is_kept")

    scene.seed("insert into approval (variant, requirement) values ('A', 'audit')")
    expect refusal_of("delete from approval").contains("approval_is_kept")
  })
}
