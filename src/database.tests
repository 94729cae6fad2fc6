// No route sends these statements, so the tests send them straight to the database.
import keys { KeyChecks }
import sql
import server/scenarios
import server/test_db
import ./scene { design, file, server_keys, sign_off, with_base_model, withdraw }

with scenarios
with Keys, KeyChecks = server_keys()

// Returns why the database refused the statement.
fn refusal_of(statement: Sql) -> Text {
  with db.Pool = db.new_pool(), db.Db = test_db.of_scene() {
    db.transaction(tx => tx.execute(db.unchecked(statement))) catch e {
      return e.operator_message()
    }
  }

  "it wasn't refused"
}

test "the database refuses a withdrawal that leaves an approval resting on the report" {
  with_base_model((_, cam) => {
    file(cam, "R1", "A")
    _ = sign_off(cam, "A")
    expect refusal_of("insert into withdrawal values ('R1', 'Why not', 'cam')")
      .contains("approval_has_standing_report")
  })
}

test "the database refuses to rewrite the record" {
  with_base_model((eve, cam) => {
    design(eve, "B", "A")
    file(cam, "R1", "A")
    _ = sign_off(cam, "A")
    _ = withdraw(cam, "R1")

    expect refusal_of("update variant set recorded_by = 'cam'").contains("variant_is_final")
    expect refusal_of("update design_change set value = 1").contains("design_change_is_final")
    expect refusal_of("update revision set title = 'x'").contains("revision_is_final")
    expect refusal_of("update report set variant = 'B'").contains("report_is_final")
    expect refusal_of("update pass set requirement = 'drop'").contains("pass_is_final")
    expect refusal_of("update withdrawal set reason = 'x'").contains("withdrawal_is_final")
    expect refusal_of("update approval_event set revision = 2").contains("approval_event_is_final")

    expect refusal_of("delete from variant where name = 'B'").contains("variant_is_kept")
    expect refusal_of("delete from design_change").contains("design_change_is_kept")
    expect refusal_of("delete from revision").contains("revision_is_kept")
    expect refusal_of("delete from pass").contains("pass_is_kept")
    expect refusal_of("delete from withdrawal").contains("withdrawal_is_kept")
    expect refusal_of("delete from approval_event").contains("approval_event_is_kept")
  })
}
