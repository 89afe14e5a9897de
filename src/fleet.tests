import server/scenarios { anonymous }
import server/test_db
import ./scenes { log_in, with_server }

with scenarios

test "the admin adds a model, once however often it's sent" {
  with_server(() => {
    admin = log_in("admin")
    expect anonymous().put("/models/x1", "").status() == 401
    expect admin.put("/models/X1", "").status() == 404
    for _ in 0..2 { expect admin.put("/models/x1", "").status() == 204 }
    expect test_db.rows("select name from model") == [[some("x1")]]
  })
}

test "everyone sees who owns a model, and only the admin changes that" {
  with_server(() => {
    admin = log_in("admin")
    (mo, ann) = (scenes.add_owner(admin, "mo", "x1"), scenes.add_user(admin, "ann"))
    expect ann.get("/models").json_at("items") == `[{"name":"x1","owners":["mo"]}]`
    expect mo.put("/models/x1/owners/ann", "").status() == 403
    expect admin.put("/models/x1/owners/nobody", "").status() == 404
    expect admin.put("/models/x2/owners/ann", "").status() == 404

    expect admin.delete("/models/x1/owners/ann").status() == 404
    expect admin.delete("/models/x1/owners/mo").status() == 204
    expect ann.get("/models").json_at("items") == `[{"name":"x1","owners":[]}]`
  })
}

test "an operator sees only their own sites, and the admin sees all" {
  with_server(() => {
    admin = log_in("admin")
    ann = scenes.add_operator(admin, "ann", "oslo")
    _ = scenes.add_operator(admin, "bo", "lima")
    expect ann.get("/sites").json_at("items") == `[{"name":"oslo","operators":["ann"]}]`
    expect admin.get("/sites").int_at("items.size") == 2
    expect ann.put("/sites/lima/operators/ann", "").status() == 403
    expect admin.put("/sites/rome/operators/ann", "").status() == 404

    expect admin.delete("/sites/oslo/operators/ann").status() == 204
    expect ann.get("/sites").json_at("items") == "[]"
  })
}

test "a new user doesn't inherit the sites of a removed one who had their name" {
  with_server(() => {
    admin = log_in("admin")
    _ = scenes.add_operator(admin, "ann", "oslo")
    expect admin.delete("/users/ann").status() == 204
    expect scenes.add_user(admin, "ann").get("/sites").json_at("items") == "[]"
  })
}
