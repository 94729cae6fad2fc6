// What a list answers when it's asked for just the rows with some name.
import keys { KeyChecks }
import server/scenarios
import ./scene { design, server_keys, with_team }

with scenarios
with Keys, KeyChecks = server_keys()

test "a mistyped name is refused, and a right one with nothing to list isn't" {
  with_team((eve, _) => {
    design(eve, "B1", none)
    design(eve, "B2", "B1")

    for (path, field) in [
      ("/approvals?variant=b2&status=reopened", "variant"),
      ("/reports?variant=nope", "variant"),
      ("/variants?family=B2", "family"),
      ("/variants?family=b1", "family"),
    ] {
      reply = eve.get(path)
      expect reply.status() == 400 and reply.text_at("field") == field
    }

    for path in ["/approvals?variant=B2", "/reports?variant=B2"] {
      expect eve.get(path).status() == 200 and eve.get(path).json_at("items") == "[]"
    }

    family = eve.get("/variants?family=B1")
    expect family.int_at("items.size") == 2
    expect family.text_at("items.0.name") == "B1" and family.text_at("items.1.name") == "B2"
  })
}
