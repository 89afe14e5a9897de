import json
import tasks
import server/scenarios { Reply, kill, start }
import ./samples { hot, warm }
import ./scenes { Fleet, agent_with, derate, numbers_in, override, poll, publish, with_hot_room }
import ./throttle { Step }

with scenarios

const room: Str = `{"name":"room","earlier":50,"percent":90}`

data Named is Json { name: Text }

fn names_in(page: Reply) -> Text {
  json.decode<List<Named>>(page.json_at("items")).map(each => each.name).join(" ")
}

test "a derating reads back as it was filed, until it's replaced whole or lifted" {
  with_hot_room((Fleet { ann, bo, .. }) => {
    path = "/sites/oslo/deratings/room"
    expect ann.get(path).body == room
    expect derate(bo, "lima", "room", `{"percent":1}`).body == `{"name":"room","percent":1}`

    replaced = derate(ann, "oslo", "room", `{"at_most":1000000,"models":["x2","x1"]}`)
    expect replaced.status() == 200
    expect replaced.body == `{"name":"room","at_most":1000000,"models":["x2","x1"]}`
    kill()
    start([])
    expect ann.get(path).body == replaced.body
    expect derate(ann, "oslo", "room", `{"earlier":50,"percent":90}`).body == room

    expect ann.delete(path).status() == 204
    expect ann.get(path).status() == 404 and ann.delete(path).status() == 404
    expect bo.get("/sites/lima/deratings/room").body == `{"name":"room","percent":1}`
  })
}

test "a site's deratings are listed by name, in pages" {
  with_hot_room((Fleet { ann, bo, .. }) => {
    for name in ["summer", "chiller"] { _ = derate(ann, "oslo", name, `{"earlier":30}`) }
    first = ann.get("/sites/oslo/deratings?limit=2")
    expect names_in(first) == "chiller room" and first.json_at("items.1") == room
    last = ann.get("/sites/oslo/deratings?limit=2&after={first.text_at("next")}")
    expect last.body == `{"items":[{"name":"summer","earlier":30}]}`
    expect bo.get("/sites/lima/deratings").body == `{"items":[]}`
  })
}

test "only a site's operators and the admin reach its deratings" {
  with_hot_room((Fleet { admin, mo, ann, bo }) => {
    agent = agent_with(scenes.add_key(ann, "oslo"))
    for (outsider, status) in [(bo, 404), (mo, 404), (agent, 401)] {
      expect outsider.get("/sites/oslo/deratings").status() == status
      expect outsider.get("/sites/oslo/deratings/room").status() == status
      expect outsider.delete("/sites/oslo/deratings/room").status() == status
      for body in [`{"earlier":1}`, `{}`, `{"earlier":1,"models":["x9"]}`] {
        expect derate(outsider, "oslo", "room", body).status() == status
      }
    }

    for insider in [ann, admin] {
      expect insider.get("/sites/oslo/deratings/room").body == room
    }
  })
}

test "a derating that makes no sense is refused, and the last one stays" {
  with_hot_room((Fleet { ann, .. }) => {
    too_many = json.object().put("earlier", 50).put("models", List.filled_by(101, n => "m{n}"))
    for body in [
      `{}`,
      `{"models":["x1"]}`,
      `{"models":["x9"]}`,
      `{"earlier":0}`,
      `{"earlier":1001}`,
      `{"earlier":1.5}`,
      `{"percent":0}`,
      `{"percent":100}`,
      `{"at_most":0}`,
      `{"at_most":1000001}`,
      `{"earlier":50,"percent":null}`,
      `{"earlier":50,"later":1}`,
      `{"earlier":50,"models":[]}`,
      `{"earlier":50,"models":null}`,
      `{"earlier":50,"models":["X1"]}`,
      `{"earlier":50,"models":["x1","x1"]}`,
      too_many.finish()[..],
    ] {
      expect derate(ann, "oslo", "room", body).status() == 400
    }

    unknown = derate(ann, "oslo", "room", `{"earlier":50,"models":["x1","x9","x8"]}`)
    expect unknown.status() == 422 and unknown.text_at("code") == "unknown_model"
    expect unknown.text_at("model") == "x9"

    expect derate(ann, "oslo", "Room", `{"earlier":50}`).status() == 404
    expect ann.get("/sites/oslo/deratings").json_at("items") == "[{room}]"
  })
}

fn add_deratings_at_oslo(count: Int) {
  scenes.as_another_program("""
    insert into derating (site, name, earlier)
    select 'oslo', 'copy' || n, 1 from generate_series(1, {count}) n
    """)
}

test "a site that has 100 deratings can replace one, but not add one" {
  with_hot_room((Fleet { ann, bo, .. }) => {
    add_deratings_at_oslo(98)
    expect derate(ann, "oslo", "last", `{"earlier":1}`).status() == 200
    refused = derate(ann, "oslo", "another", `{"earlier":1}`)
    expect refused.status() == 409 and refused.text_at("code") == "too_many_deratings"
    expect ann.get("/sites/oslo/deratings/another").status() == 404

    expect derate(ann, "oslo", "room", `{"earlier":1}`).status() == 200
    expect derate(bo, "lima", "another", `{"earlier":1}`).status() == 200
    _ = ann.delete("/sites/oslo/deratings/last")
    expect derate(ann, "oslo", "another", `{"earlier":1}`).status() == 200
  })
}

test "a new derating at a full site gets its 400, 412 or 422 before the 409" {
  scenes.with_two_steps((Fleet { ann, .. }) => {
    add_deratings_at_oslo(100)
    expect derate(ann, "oslo", "new", `{}`).status() == 400
    expect derate(ann, "oslo", "new", `{"percent":90,"models":["x9"]}`).status() == 422
    expect derate(scenes.matching(ann, "*"), "oslo", "new", `{"percent":90}`).status() == 412
    expect derate(ann, "oslo", "new", `{"percent":90}`).status() == 409
  })
}

test "of two deratings that arrive at once for a site's last place, just one is saved" {
  set_time_limit(2m)
  scenes.with_server(() => {
    admin = scenes.log_in("admin")
    _ = admin.put("/sites/oslo", "")
    _ = derate(admin, "oslo", "room", `{"earlier":1}`)
    add_deratings_at_oslo(98)
    statuses = simulate(only: [], () => {
      tasks.map_index(2, n => derate(admin, "oslo", "new{n}", `{"earlier":1}`).status())
    })

    expect statuses.sorted() == [200, 409]
  })
}

// ## Derated tables

test "a derating covers its own site's tables, whatever the base tables become" {
  with_hot_room((Fleet { mo, ann, bo, .. }) => {
    oslo = agent_with(scenes.add_key(ann, "oslo"))
    lima = agent_with(scenes.add_key(bo, "lima"))
    at_boot = oslo.get("/agent/tables/x1")
    expect at_boot.body
      == `{"model":"x1","site":"oslo","margin":50,"steps":[`
        + `{"name":"warm","trip":650,"release":600,"ceiling":2700},`
        + `{"name":"hot","trip":800,"release":750,"ceiling":1800}]}`
    expect ann.get("/sites/oslo/tables/x1").body == at_boot.body
    expect numbers_in(oslo.get("/agent/tables/x2")) == "850/830/1799"
    expect numbers_in(lima.get("/agent/tables/x1")) == "700/650/3000 850/800/2000"
    expect numbers_in(lima.get("/agent/tables/x2")) == "900/880/1999"

    lower = [Step { ..warm, ceiling: 1700 }, Step { ..hot, ceiling: 1200 }]
    expect publish(mo, "x1", lower).status() == 200
    changed = poll(oslo, "x1", at_boot)
    expect changed.status() == 200 and numbers_in(changed) == "650/600/1530 800/750/1080"
    expect scenes.steps_in(ann.get("/models/x1/table")) == lower
  })
}

test "deratings come after the override, don't add up, and leave nothing once they're lifted" {
  with_hot_room((Fleet { ann, .. }) => {
    agent = agent_with(scenes.add_key(ann, "oslo"))
    filed = override(ann, "oslo", "x1", `{"hot":{"ceiling":1500}}`)
    expect numbers_in(filed) == "650/600/2700 800/750/1350"
    expect filed.body == agent.get("/agent/tables/x1").body
    expect ann.get("/sites/oslo/overrides/x1").body == `{"steps":{"hot":{"ceiling":1500}}}`

    x2 = agent.get("/agent/tables/x2")
    chiller = `{"earlier":30,"percent":80,"at_most":2200,"models":["x1"]}`
    expect derate(ann, "oslo", "chiller", chiller).status() == 200
    expect numbers_in(agent.get("/agent/tables/x1")) == "650/600/2200 800/750/1200"
    expect poll(agent, "x2", x2).status() == 304
    expect names_in(ann.get("/sites/oslo/deratings")) == "chiller room"

    expect ann.delete("/sites/oslo/deratings/chiller").status() == 204
    expect agent.get("/agent/tables/x1").body == filed.body
    expect ann.delete("/sites/oslo/deratings/room").status() == 204
    expect numbers_in(agent.get("/agent/tables/x1")) == "700/650/3000 850/800/1500"
  })
}

test "an override or a base table is refused even if a cap would hide what's wrong" {
  with_hot_room((Fleet { mo, ann, .. }) => {
    _ = derate(ann, "oslo", "cap", `{"at_most":1000}`)
    expect numbers_in(ann.get("/sites/oslo/tables/x1")) == "650/600/1000 800/750/1000"
    refused = override(ann, "oslo", "x1", `{"hot":{"ceiling":3100}}`)
    expect refused.status() == 422 and refused.text_at("code") == "ceiling_rises"
    expect refused.text_at("step") == "hot"

    expect override(ann, "oslo", "x1", `{"hot":{"ceiling":2500}}`).status() == 200
    expect publish(mo, "x1", [Step { ..warm, ceiling: 2200 }, hot]).status() == 409
  })
}

test "a model that's added later is derated, even below absolute zero" {
  with_hot_room((Fleet { admin, ann, .. }) => {
    agent = agent_with(scenes.add_key(ann, "oslo"))
    _ = derate(ann, "oslo", "room", `{"earlier":1000,"percent":1}`)
    _ = admin.put("/models/x3", "")
    expect derate(ann, "oslo", "ahead", `{"earlier":1,"models":["x3"]}`).status() == 200
    expect agent.get("/agent/tables/x3").status() == 404

    coldest = Step { name: "cold", trip: -2731, release: -2731, ceiling: 50 }
    expect publish(admin, "x3", [coldest], margin: 0).status() == 200
    expect numbers_in(agent.get("/agent/tables/x3")) == "-3731/-3731/1"
    expect override(ann, "oslo", "x3", `{"cold":{"release":-2732}}`).status() == 400
  })
}

test "an agent gets 304 for any change that leaves its table as it was" {
  with_hot_room((Fleet { mo, ann, .. }) => {
    agent = agent_with(scenes.add_key(ann, "oslo"))
    _ = ann.delete("/sites/oslo/deratings/room")
    plain = agent.get("/agent/tables/x1")
    _ = derate(ann, "oslo", "cap", `{"at_most":5000}`)
    expect poll(agent, "x1", plain).status() == 304

    _ = derate(ann, "oslo", "cap", `{"at_most":1000}`)
    capped = poll(agent, "x1", plain)
    expect numbers_in(capped) == "700/650/1000 850/800/1000"
    expect publish(mo, "x1", [warm, Step { ..hot, ceiling: 1200 }]).status() == 200
    expect poll(agent, "x1", capped).status() == 304
  })
}
