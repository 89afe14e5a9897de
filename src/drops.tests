// Dropping one step of an override.
import tasks
import server/scenarios { TestClient }
import ./samples { hot, warm }
import ./scenes { Fleet, agent_with, numbers_in, override, poll, search }
import ./throttle { Step }

with scenarios

const crit = Step { name: "crit", trip: 950, release: 900, ceiling: 1000 }
const at_oslo: Str = `{"hot":{"trip":830,"release":780,"ceiling":1500},"warm":{"ceiling":2800}}`
const at_lima: Str = `{"hot":{"ceiling":1800}}`
const base_numbers: Str = "700/650/3000 850/800/2000 950/900/1000"

// The fleet, but x1 has warm, hot and crit, and both sites override it.
fn with_steps_to_drop(scene: fn(Fleet)) {
  scenes.with_fleet(fleet => {
    expect scenes.publish(fleet.mo, "x1", [warm, hot, crit]).status() == 200
    expect override(fleet.ann, "oslo", "x1", at_oslo).status() == 200
    expect override(fleet.bo, "lima", "x1", at_lima).status() == 200
    scene(fleet)
  })
}

fn filed_at(operator: TestClient, site: Str) -> Text {
  operator.get("/sites/{site}/overrides/x1").json_at("steps")
}

test "a dropped step follows the base table again, and nothing else changes" {
  with_steps_to_drop((Fleet { mo, ann, bo, .. }) => {
    agent = agent_with(scenes.add_key(ann, "oslo"))
    at_boot = agent.get("/agent/tables/x1")

    dropped = scenes.drop_step(ann, "oslo", "x1", "hot")
    expect dropped.status() == 200
    expect numbers_in(dropped) == "700/650/2800 850/800/2000 950/900/1000"
    expect ann.get("/sites/oslo/overrides/x1").body == `{"steps":{"warm":{"ceiling":2800}}}`
    fetched = poll(agent, "x1", at_boot)
    expect fetched.status() == 200 and fetched.body == dropped.body

    expect numbers_in(bo.get("/sites/lima/tables/x1")) == "700/650/3000 850/800/1800 950/900/1000"
    expect numbers_in(mo.get("/models/x1/table")) == base_numbers
    expect scenes.drop_step(ann, "oslo", "x1", "hot").status() == 404
  })
}

test "dropping the last step withdraws the override" {
  with_steps_to_drop((Fleet { ann, .. }) => {
    expect numbers_in(scenes.drop_step(ann, "oslo", "x1", "warm"))
      == "700/650/3000 830/780/1500 950/900/1000"

    last = scenes.drop_step(ann, "oslo", "x1", "hot")
    expect last.status() == 200 and last.text_at("site") == "oslo"
    expect numbers_in(last) == base_numbers
    expect ann.get("/sites/oslo/overrides/x1").status() == 404
    expect ann.get("/tables").int_at("total") == 1
    expect scenes.drop_step(ann, "oslo", "x1", "hot").status() == 404
    expect ann.delete("/sites/oslo/overrides/x1").status() == 404
  })
}

test "a dropped step is still derated, and searches no longer count it as overridden" {
  with_steps_to_drop((Fleet { ann, .. }) => {
    _ = scenes.derate(ann, "oslo", "room", `{"earlier":50,"percent":90}`)
    expect numbers_in(scenes.drop_step(ann, "oslo", "x1", "hot"))
      == "650/600/2520 800/750/1800 900/850/900"
    found = search(ann, "/steps", "overridden")
    expect found.int_at("total") == 1
    expect found.text_at("items.0.name") == "warm" and found.int_at("items.0.ceiling") == 2520

    expect numbers_in(scenes.drop_step(ann, "oslo", "x1", "warm"))
      == "650/600/2700 800/750/1800 900/850/900"
    expect search(ann, "/steps", "overridden").int_at("total") == 0
    expect ann.get("/tables").int_at("total") == 2
  })
}

test "only a step that the override names can be dropped, and only by the site's operators" {
  with_steps_to_drop((Fleet { mo, ann, bo, .. }) => {
    for step in ["crit", "nope", "Hot"] {
      expect scenes.drop_step(ann, "oslo", "x1", step).status() == 404
    }

    expect scenes.drop_step(ann, "oslo", "x9", "hot").status() == 404
    agent = agent_with(scenes.add_key(ann, "oslo"))
    for (outsider, status) in [(bo, 404), (mo, 404), (agent, 401)] {
      expect scenes.drop_step(outsider, "oslo", "x1", "hot").status() == status
    }

    expect filed_at(ann, "oslo") == at_oslo and filed_at(bo, "lima") == at_lima
  })
}

test "a base table can leave out a step once it has been dropped" {
  with_steps_to_drop((Fleet { mo, ann, .. }) => {
    refused = scenes.publish(mo, "x1", [hot, crit])
    expect refused.status() == 409 and refused.text_at("code") == "breaks_override"

    expect scenes.drop_step(ann, "oslo", "x1", "warm").status() == 200
    expect scenes.publish(mo, "x1", [hot, crit]).status() == 200
    agent = agent_with(scenes.add_key(ann, "oslo"))
    expect numbers_in(agent.get("/agent/tables/x1")) == "830/780/1500 950/900/1000"
  })
}

test "two operators who drop different steps at once both succeed" {
  with_steps_to_drop((Fleet { admin, ann, .. }) => {
    statuses = simulate(only: [], () => tasks.map_index(2, sender => match sender {
      0 => scenes.drop_step(ann, "oslo", "x1", "warm").status()
      else => scenes.drop_step(admin, "oslo", "x1", "hot").status()
    }))

    expect statuses == [200, 200]
    expect ann.get("/sites/oslo/overrides/x1").status() == 404
    expect ann.get("/tables").int_at("total") == 1
  })
}

test "a drop never brings back values that another operator has just replaced" {
  with_steps_to_drop((Fleet { admin, ann, .. }) => {
    replacement = `{"hot":{"ceiling":1400},"warm":{"ceiling":2700}}`
    statuses = simulate(only: [], () => tasks.map_index(2, sender => match sender {
      0 => scenes.drop_step(ann, "oslo", "x1", "hot").status()
      else => override(admin, "oslo", "x1", replacement).status()
    }))

    expect statuses == [200, 200]
    filed = filed_at(ann, "oslo")
    expect filed == replacement or filed == `{"warm":{"ceiling":2700}}`
  })
}

// Each fits the tables as they were, but together they'd make the ceiling rise.
test "of a drop and a base table that clash and arrive at once, just one is saved" {
  with_steps_to_drop((Fleet { mo, ann, .. }) => {
    statuses = simulate(only: [], () => tasks.map_index(2, sender => match sender {
      0 => scenes.publish(mo, "x1", [warm, Step { ..hot, ceiling: 2900 }, crit]).status()
      else => scenes.drop_step(ann, "oslo", "x1", "hot").status()
    }))

    expect statuses == [200, 422] or statuses == [409, 200]
    ceilings = scenes.steps_in(ann.get("/sites/oslo/tables/x1")).map(step => step.ceiling)
    expect ceilings == if statuses[0] == 200 { [2800, 1500, 1000] } else { [2800, 2000, 1000] }
  })
}

test "a step with no values can be dropped, which leaves the agent's ETag good" {
  with_steps_to_drop((Fleet { ann, .. }) => {
    _ = override(ann, "oslo", "x1", `{"warm":{"ceiling":2800},"crit":{}}`)
    agent = agent_with(scenes.add_key(ann, "oslo"))
    at_boot = agent.get("/agent/tables/x1")

    expect scenes.drop_step(ann, "oslo", "x1", "crit").status() == 200
    expect filed_at(ann, "oslo") == `{"warm":{"ceiling":2800}}`
    expect poll(agent, "x1", at_boot).status() == 304
  })
}

test "an override stays while it names a step, even one with no values" {
  with_steps_to_drop((Fleet { ann, .. }) => {
    _ = override(ann, "oslo", "x1", `{"warm":{"ceiling":2800},"crit":{}}`)
    expect numbers_in(scenes.drop_step(ann, "oslo", "x1", "warm")) == base_numbers
    expect filed_at(ann, "oslo") == `{"crit":{}}`
  })
}

test "a step with no values counts as overridden, and has to stay in the base table until it's dropped" {
  scenes.with_two_steps((Fleet { admin, ann, .. }) => {
    expect override(ann, "oslo", "x1", `{"hot":{}}`).status() == 200
    found = search(ann, "/steps", "overridden")
    expect found.int_at("total") == 1
    expect found.text_at("items.0.name") == "hot" and found.int_at("items.0.ceiling") == 2000

    refused = scenes.publish(admin, "x1", [warm])
    expect refused.status() == 409 and refused.text_at("problem") == "unknown_step"
    expect scenes.drop_step(ann, "oslo", "x1", "hot").status() == 200
    expect scenes.publish(admin, "x1", [warm]).status() == 200
  })
}

test "a step that the others need can't be dropped, even if a derating would hide the harm" {
  with_steps_to_drop((Fleet { ann, .. }) => {
    _ = scenes.derate(ann, "oslo", "room", `{"at_most":500}`)
    for (changes, code, step) in [
      (`{"hot":{"ceiling":1500},"warm":{"ceiling":1800}}`, "ceiling_rises", "warm"),
      (`{"crit":{"ceiling":2001},"hot":{"ceiling":2500}}`, "ceiling_rises", "crit"),
      (`{"hot":{"trip":900},"warm":{"trip":850}}`, "trip_out_of_order", "warm"),
    ] {
      expect override(ann, "oslo", "x1", changes).status() == 200
      refused = scenes.drop_step(ann, "oslo", "x1", "hot")
      expect refused.status() == 422 and refused.text_at("code") == code
      expect refused.text_at("step") == step and refused.text_at("neighbor") == "hot"
      expect filed_at(ann, "oslo") == changes

      // They can go in the other order.
      expect scenes.drop_step(ann, "oslo", "x1", step).status() == 200
      expect scenes.drop_step(ann, "oslo", "x1", "hot").status() == 200
    }
  })
}

test "dropping a step that another program has broken mends the table" {
  with_steps_to_drop((Fleet { ann, .. }) => {
    scenes.as_another_program("update override_step set ceiling = 9000 where name = 'hot'")

    expect scenes.drop_step(ann, "oslo", "x1", "warm").status() == 422
    expect numbers_in(scenes.drop_step(ann, "oslo", "x1", "hot"))
      == "700/650/2800 850/800/2000 950/900/1000"
  })
}
