import keys { KeyChecks }
import server/scenarios { anonymous }
import ./scene { admin, hire, server_keys, with_server }

with scenarios
with Keys, KeyChecks = server_keys()

test "compliance staff name the features, and any account can list them" {
  with_server(() => {
    (eve, cam) = (hire("eve", :engineer), hire("cam", :compliance))
    expect cam.post("/features", `{"name":"mass","unit":"g"}`).status() == 201
    expect cam.post("/features", `{"name":"case"}`).status() == 201
    expect cam.post("/features", `{"name":"Case"}`).status() == 409
    expect eve.post("/features", `{"name":"color"}`).status() == 403
    expect admin().post("/features", `{"name":"color"}`).status() == 403

    expect eve.get("/features").json_at("items") == `[{"name":"case"},{"name":"mass","unit":"g"}]`
    expect anonymous().get("/features").status() == 401
  })
}
