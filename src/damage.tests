// What happens when another program leaves rows that break the rules.
import server/scenarios
import ./samples { critical, hot, warm }
import ./scenes {
  Fleet, add_owner, agent_with, as_another_program, log_in, override, publish, steps_in,
  tables_found, with_fleet, with_four_tables, with_hot_room, with_server,
}

with scenarios

// What the library logs when a change finds that the rows it has loaded aren't valid.
const damage_warning: Str = "already break their rule"

test "a table that another program has broken isn't served, and can be mended" {
  with_fleet((Fleet { ann, .. }) => {
    agent = agent_with(scenes.add_key(ann, "oslo"))
    _ = override(ann, "oslo", "x1", `{"hot":{"ceiling":1500}}`)
    as_another_program("update override_step set ceiling = 9000")

    expect agent.get("/agent/tables/x1").status() == 500

    expect ann.delete("/sites/oslo/overrides/x1").status() == 204
    expect steps_in(agent.get("/agent/tables/x1")) == [warm, hot, critical]
  })
}

test "a table whose steps another program has deleted isn't served, and can be mended" {
  with_fleet((Fleet { mo, ann, .. }) => {
    agent = agent_with(scenes.add_key(ann, "oslo"))
    as_another_program("delete from base_step")

    expect agent.get("/agent/tables/x1").status() == 500
    for path in ["/models/x1/table", "/sites/oslo/tables/x1", "/tables"] {
      expect ann.get(path).status() == 500
    }

    since = scenarios.checkpoint()
    expect publish(mo, "x1", [warm]).status() == 200
    expect since.was_logged(damage_warning)
    expect steps_in(agent.get("/agent/tables/x1")) == [warm]
  })
}

test "a base table that can't be read has no tag, and is mended only without If-Match" {
  scenes.with_two_steps((Fleet { admin, .. }) => {
    as_another_program("delete from base_step")
    broken = admin.get("/models/x1/table")
    expect broken.status() == 500 and not broken.contains("etag")

    expect publish(scenes.matching(admin, "*"), "x1", [warm, hot]).status() == 500
    expect admin.get("/models/x1/table").status() == 500
    expect publish(admin, "x1", [warm, hot]).status() == 200
  })
}

test "an override whose steps another program has deleted fails a search until it's withdrawn" {
  scenes.with_two_steps((Fleet { ann, .. }) => {
    agent = agent_with(scenes.add_key(ann, "oslo"))
    _ = override(ann, "oslo", "x1", `{"hot":{"ceiling":1500}}`)
    as_another_program("delete from override_step")
    expect steps_in(agent.get("/agent/tables/x1")) == [warm, hot]
    expect ann.get("/tables").status() == 500

    expect ann.delete("/sites/oslo/overrides/x1").status() == 204
    expect ann.get("/tables").int_at("total") == 1
  })
}

test "a table that another program has broken isn't shown, and other sites can't tell" {
  with_four_tables((Fleet { ann, bo, .. }) => {
    path = each("/tables", "/steps")
    before = ann.get(path).body
    as_another_program("update override_step set ceiling = 9000 where site = 'lima'")
    expect bo.get(path).status() == 500
    expect scenes.search(bo, path, "site = null").status() == 200
    expect tables_found(scenes.search(bo, "/tables", "site = null")) == "x1:base x2:base"
    expect ann.get(path).body == before
  })
}

test "a step that doesn't follow from the deratings themselves isn't shown" {
  with_hot_room((Fleet { ann, .. }) => {
    as_another_program("update derated_model set percent = 50")

    expect ann.get("/steps").status() == 500
    expect scenes.numbers_in(ann.get("/sites/oslo/tables/x2")) == "850/830/1799"
  })
}

test "a model's first table isn't logged as damage" {
  with_server(() => {
    mo = add_owner(log_in("admin"), "mo", "x1")
    since = scenarios.checkpoint()
    expect publish(mo, "x1", [warm]).status() == 200
    expect not since.was_logged(damage_warning)
  })
}

test "nothing that the service itself has saved is logged as damage" {
  with_server(() => {
    admin = log_in("admin")
    for path in ["/models/x1", "/sites/oslo"] { _ = admin.put(path, "") }
    since = scenarios.checkpoint()

    // Three changes can reach each state of a model and a site, and try each change there.
    for _ in 0..3 {
      _ = match each(0..3) {
        0 => publish(admin, "x1", [warm, hot])
        1 => override(admin, "oslo", "x1", `{"hot":{"ceiling":1500}}`)
        else => admin.delete("/sites/oslo/overrides/x1")
      }
    }

    expect not since.was_logged(damage_warning)
  })
}
