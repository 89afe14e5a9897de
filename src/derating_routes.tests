import json
import tasks
import server/db
import server/scenarios { Reply, kill, start }
import server/test_db
import ./scenes { Fleet, agent_with, derate, with_hot_room }

with scenarios

const room: Str = `{"name":"room","earlier":50,"percent":90}`

data Named is Json { name: Text }

fn names_in(page: Reply) -> Text {
  json.decode<List<Named>>(page.json_at("items")).map(each => each.name).join(" ")
}

test "a derating reads back as it was filed, until it's replaced whole or lifted" {
  with_hot_room((Fleet { ann, bo, .. }) => {
    path = "/sites/oslo/deratings/room"
    expect ann.get(path).body == room
    expect derate(bo, "lima", "room", `{"percent":1}`).body == `{"name":"room","percent":1}`

    replaced = derate(ann, "oslo", "room", `{"at_most":1000000,"models":["x2","x1"]}`)
    expect replaced.status() == 200
    expect replaced.body == `{"name":"room","at_most":1000000,"models":["x2","x1"]}`
    kill()
    start([])
    expect ann.get(path).body == replaced.body
    expect derate(ann, "oslo", "room", `{"earlier":50,"percent":90}`).body == room

    expect ann.delete(path).status() == 204
    expect ann.get(path).status() == 404 and ann.delete(path).status() == 404
    expect bo.get("/sites/lima/deratings/room").body == `{"name":"room","percent":1}`
  })
}

test "a site's deratings are listed by name, in pages" {
  with_hot_room((Fleet { ann, bo, .. }) => {
    for name in ["summer", "chiller"] { _ = derate(ann, "oslo", name, `{"earlier":30}`) }
    first = ann.get("/sites/oslo/deratings?limit=2")
    expect names_in(first) == "chiller room" and first.json_at("items.1") == room
    last = ann.get("/sites/oslo/deratings?limit=2&after={first.text_at("next")}")
    expect last.body == `{"items":[{"name":"summer","earlier":30}]}`
    expect bo.get("/sites/lima/deratings").body == `{"items":[]}`
  })
}

test "only a site's operators and the admin reach its deratings" {
  with_hot_room((Fleet { admin, mo, ann, bo }) => {
    agent = agent_with(scenes.add_key(ann, "oslo"))
    for (outsider, status) in [(bo, 404), (mo, 404), (agent, 401)] {
      expect outsider.get("/sites/oslo/deratings").status() == status
      expect outsider.get("/sites/oslo/deratings/room").status() == status
      expect outsider.delete("/sites/oslo/deratings/room").status() == status
      for body in [`{"earlier":1}`, `{}`, `{"earlier":1,"models":["x9"]}`] {
        expect derate(outsider, "oslo", "room", body).status() == status
      }
    }

    for insider in [ann, admin] {
      expect insider.get("/sites/oslo/deratings/room").body == room
    }
  })
}

test "a derating that makes no sense is refused, and the last one stays" {
  with_hot_room((Fleet { ann, .. }) => {
    too_many = json.object().put("earlier", 50).put("models", List.filled_by(101, n => "m{n}"))
    for body in [
      `{}`,
      `{"models":["x1"]}`,
      `{"models":["x9"]}`,
      `{"earlier":0}`,
      `{"earlier":1001}`,
      `{"earlier":1.5}`,
      `{"percent":0}`,
      `{"percent":100}`,
      `{"at_most":0}`,
      `{"at_most":1000001}`,
      `{"earlier":50,"percent":null}`,
      `{"earlier":50,"later":1}`,
      `{"earlier":50,"models":[]}`,
      `{"earlier":50,"models":null}`,
      `{"earlier":50,"models":["X1"]}`,
      `{"earlier":50,"models":["x1","x1"]}`,
      too_many.finish()[..],
    ] {
      expect derate(ann, "oslo", "room", body).status() == 400
    }

    unknown = derate(ann, "oslo", "room", `{"earlier":50,"models":["x1","x9","x8"]}`)
    expect unknown.status() == 422 and unknown.text_at("code") == "unknown_model"
    expect unknown.text_at("model") == "x9"

    expect derate(ann, "oslo", "Room", `{"earlier":50}`).status() == 404
    expect ann.get("/sites/oslo/deratings").json_at("items") == "[{room}]"
  })
}

// Leaves Oslo with room for one more.
fn nearly_fill_oslo() {
  with db.Pool = db.new_pool(), db.Db = test_db.of_scene() {
    db.transaction(tx => tx.execute("""
      insert into derating (site, name, earlier) select 'oslo', 'copy' || n, 1 from generate_series(1, 98) n
      """))
  }
}

test "a site that has 100 deratings can replace one, but not add one" {
  with_hot_room((Fleet { ann, bo, .. }) => {
    nearly_fill_oslo()
    expect derate(ann, "oslo", "last", `{"earlier":1}`).status() == 200
    refused = derate(ann, "oslo", "another", `{"earlier":1}`)
    expect refused.status() == 409 and refused.text_at("code") == "too_many_deratings"
    expect ann.get("/sites/oslo/deratings/another").status() == 404

    expect derate(ann, "oslo", "room", `{"earlier":1}`).status() == 200
    expect derate(bo, "lima", "another", `{"earlier":1}`).status() == 200
    _ = ann.delete("/sites/oslo/deratings/last")
    expect derate(ann, "oslo", "another", `{"earlier":1}`).status() == 200
  })
}

test "of two deratings that arrive at once for a site's last place, just one is saved" {
  set_time_limit(2m)
  scenes.with_server(() => {
    admin = scenes.log_in("admin")
    _ = admin.put("/sites/oslo", "")
    _ = derate(admin, "oslo", "room", `{"earlier":1}`)
    nearly_fill_oslo()
    statuses = simulate(only: [], () => {
      tasks.map_index(2, n => derate(admin, "oslo", "new{n}", `{"earlier":1}`).status())
    })

    expect statuses.sorted() == [200, 409]
  })
}
