import server/scenarios { anonymous, as_user, kill, start }
import ./scenes { credentials, with_server }

with scenarios

test "only the admin adds, lists and removes users" {
  with_server(() => {
    admin = scenes.log_in("admin")
    ann = scenes.add_user(admin, "ann")
    expect admin.post("/users", credentials("ann")).status() == 409
    expect admin.get("/users").text_at("items.1.name") == "ann"

    expect ann.post("/users", credentials("bo")).status() == 403
    expect ann.get("/users").status() == 403
    expect ann.delete("/users/admin").status() == 403
    expect admin.delete("/users/admin").status() == 409

    expect admin.delete("/users/ann").status() == 204
    expect admin.delete("/users/ann").status() == 404
    expect ann.get("/users").status() == 401
    expect anonymous().post("/login", credentials("ann")).status() == 401
  })
}

test "a new password ends the old sessions, and logging out ends the new one" {
  with_server(() => {
    before = scenes.log_in("admin")
    expect before.post("/password", `{"old_password":"a guess","password":"another long one"}`)
        .status()
      == 403

    change = `{"old_password":"the password of admin","password":"another long one"}`
    after = as_user("admin").with_login(before.post("/password", change))
    expect before.get("/users").status() == 401 and after.get("/users").status() == 200
    expect anonymous().post("/login", credentials("admin")).status() == 401

    expect after.post("/logout", "").status() == 204
    expect after.get("/users").status() == 401
  })
}

test "a 21st login ends the oldest session, but not a key that it made" {
  scenes.with_fleet(fleet => {
    agent = scenes.agent_with(scenes.add_key(fleet.ann, "oslo"))
    var later = List.filled_by(19, _ => scenes.log_in("ann"))
    expect fleet.ann.get("/sites").status() == 200

    later.push(scenes.log_in("ann"))
    expect fleet.ann.get("/sites").status() == 401
    for session in later { expect session.get("/sites").status() == 200 }
    expect agent.get("/agent/tables/x1").status() == 200
  })
}

// These are the steps that README.md gives.
test "an admin is removed in the database, and stays removed" {
  scenes.with_fleet(fleet => {
    agent = scenes.agent_with(scenes.add_key(fleet.admin, "oslo"))
    _ = fleet.admin.put("/searches/all", `{"subject":"steps"}`)
    kill()
    start(["ADMIN_NAME=next", "ADMIN_PASSWORD=the password of next"])
    next = scenes.log_in("next")
    expect next.delete("/users/admin").status() == 403

    scenes.as_another_program("delete from st_member where name = 'admin'")

    expect fleet.admin.get("/users").status() == 401 and next.get("/users").status() == 200
    expect agent.get("/agent/tables/x1").status() == 200

    kill()
    start(["ADMIN_NAME=admin", "ADMIN_PASSWORD=the password of admin"])
    expect anonymous().post("/login", credentials("admin")).status() == 401
  })
}
