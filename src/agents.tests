import server/scenarios { anonymous }
import ./samples { critical, hot, warm }
import ./scenes { Fleet, agent_with, override, poll, publish, steps_in, with_fleet }
import ./throttle { Step }

with scenarios

test "an agent gets its own site's table, and 304 until that changes" {
  with_fleet((Fleet { mo, ann, bo, .. }) => {
    agent = agent_with(scenes.add_key(ann, "oslo"))
    at_boot = agent.get("/agent/tables/x1")
    expect steps_in(at_boot) == [warm, hot, critical] and at_boot.text_at("site") == "oslo"
    expect agent.get("/agent/tables/x2").status() == 404

    _ = override(bo, "lima", "x1", `{"hot":{"ceiling":1000}}`)
    expect poll(agent, "x1", at_boot).status() == 304

    _ = override(ann, "oslo", "x1", `{"hot":{"ceiling":1500}}`)
    overridden = poll(agent, "x1", at_boot)
    expect steps_in(overridden) == [warm, Step { ..hot, ceiling: 1500 }, critical]

    _ = publish(mo, "x1", [warm, hot])
    expect steps_in(poll(agent, "x1", overridden)) == [warm, Step { ..hot, ceiling: 1500 }]
  })
}

test "a key does nothing but fetch, and only a key does that" {
  with_fleet((Fleet { admin, ann, .. }) => {
    agent = agent_with(scenes.add_key(ann, "oslo"))
    for path in ["/models", "/models/x1/table", "/sites/oslo/tables/x1", "/sites/oslo/keys"] {
      expect agent.get(path).status() == 401
    }

    expect override(agent, "oslo", "x1", `{"hot":{"ceiling":1500}}`).status() == 401
    for other in [admin, ann, anonymous()] { expect other.get("/agent/tables/x1").status() == 401 }
  })
}

test "only a site's operators make, list and revoke its keys" {
  with_fleet((Fleet { ann, bo, .. }) => {
    expect scenes.add_key(bo, "oslo").status() == 404
    expect ann.post("/sites/oslo/keys", `{"label":"rack","password":"a guess"}`).status() == 403
    (first, second) = (scenes.add_key(ann, "oslo"), scenes.add_key(ann, "oslo"))
    listed = ann.get("/sites/oslo/keys")
    expect listed.int_at("items.size") == 2 and not listed.contains(first.text_at("key"))
    expect bo.get("/sites/oslo/keys").status() == 404

    id = first.text_at("id")
    expect bo.delete("/sites/oslo/keys/{id}").status() == 404
    expect bo.delete("/sites/lima/keys/{id}").status() == 404
    expect agent_with(first).get("/agent/tables/x1").status() == 200

    expect ann.delete("/sites/oslo/keys/{id}").status() == 204
    expect agent_with(first).get("/agent/tables/x1").status() == 401
    expect agent_with(second).get("/agent/tables/x1").status() == 200
  })
}

test "a site's machines keep working after the operator who made their key has left" {
  with_fleet((Fleet { admin, ann, .. }) => {
    agent = agent_with(scenes.add_key(ann, "oslo"))
    expect admin.delete("/users/ann").status() == 204
    expect agent.get("/agent/tables/x1").status() == 200
  })
}
