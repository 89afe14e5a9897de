import tasks
import server/scenarios { kill, start }
import ./samples { critical, hot, warm }
import ./scenes { Fleet, with_fleet, add_owner, add_user, log_in, steps_in, with_server }

with scenarios

test "a published table replaces the last one whole, and outlasts a restart" {
  with_server(() => {
    admin = log_in("admin")
    (mo, ann) = (add_owner(admin, "mo", "x1"), add_user(admin, "ann"))
    expect ann.get("/models/x1/table").status() == 404
    expect steps_in(scenes.publish(mo, "x1", [warm, hot])) == [warm, hot]

    cooler = Step { ..hot, trip: -100, release: -130 }
    expect scenes.publish(mo, "x1", [cooler, critical], margin: 30).status() == 200
    kill()
    start([])
    shown = ann.get("/models/x1/table")
    expect steps_in(shown) == [cooler, critical] and shown.int_at("margin") == 30
  })
}

test "only a model's owners and the admin publish its table" {
  with_server(() => {
    admin = log_in("admin")
    (mo, other) = (add_owner(admin, "mo", "x1"), add_owner(admin, "pat", "x2"))
    expect scenes.publish(other, "x1", [warm]).status() == 403
    expect scenes.publish(admin, "x3", [warm]).status() == 404
    expect scenes.publish(admin, "x1", [warm]).status() == 200

    _ = admin.delete("/models/x1/owners/mo")
    expect scenes.publish(mo, "x1", [hot]).status() == 403
    expect steps_in(mo.get("/models/x1/table")) == [warm]
  })
}

test "a table that breaks a rule is refused, naming the step" {
  with_server(() => {
    admin = log_in("admin")
    mo = add_owner(admin, "mo", "x1")
    refused = scenes.publish(mo, "x1", [warm, Step { ..hot, ceiling: 3001 }])
    expect refused.status() == 422 and refused.text_at("code") == "ceiling_rises"
    expect refused.text_at("step") == "hot" and refused.text_at("neighbor") == "warm"
    expect refused.text_at("error")
      == `The ceiling would rise with temperature between steps "hot" and "warm".`
    expect scenes.publish(mo, "x1", [warm], margin: 51).text_at("code") == "release_too_close"
    expect scenes.publish(mo, "x1", [hot, warm]).text_at("code") == "trip_out_of_order"
    expect scenes.publish(mo, "x1", [warm, warm]).text_at("code") == "repeated_step"
    expect mo.get("/models/x1/table").status() == 404
  })
}

test "numbers have to be whole and in range, and a table needs a step" {
  with_server(() => {
    mo = add_owner(log_in("admin"), "mo", "x1")
    expect scenes.publish(mo, "x1", []).status() == 400
    expect scenes.publish(mo, "x1", [warm], margin: -1).status() == 400
    for numbers in [
      `"trip":700.5,"release":650,"ceiling":3000`,
      `"trip":700,"release":-2732,"ceiling":3000`,
      `"trip":9223372036854775807,"release":650,"ceiling":3000`,
      `"trip":700,"release":650,"ceiling":0`,
      `"trip":700,"release":650`,
    ] {
      body = `{"margin":0,"steps":[{"name":"warm",` + numbers + `}]}`
      expect mo.put("/models/x1/table", body).status() == 400
    }
  })
}

test "an override changes its own site's table, until it's replaced or withdrawn" {
  with_fleet((Fleet { mo, ann, bo, .. }) => {
    slower = [warm, Step { ..hot, ceiling: 1500 }, critical]
    expect steps_in(scenes.override(ann, "oslo", "x1", `{"hot":{"ceiling":1500}}`)) == slower
    expect steps_in(ann.get("/sites/oslo/tables/x1")) == slower
    expect ann.get("/sites/oslo/overrides/x1").body == `{"steps":{"hot":{"ceiling":1500}}}`
    expect steps_in(bo.get("/sites/lima/tables/x1")) == [warm, hot, critical]
    expect steps_in(mo.get("/models/x1/table")) == [warm, hot, critical]

    _ = scenes.override(ann, "oslo", "x1", `{"warm":{"trip":600,"release":0}}`)
    earlier = [Step { ..warm, trip: 600, release: 0 }, hot, critical]
    expect steps_in(ann.get("/sites/oslo/tables/x1")) == earlier

    expect ann.delete("/sites/oslo/overrides/x1").status() == 204
    expect steps_in(ann.get("/sites/oslo/tables/x1")) == [warm, hot, critical]
    expect ann.get("/sites/oslo/overrides/x1").status() == 404
    expect ann.delete("/sites/oslo/overrides/x1").status() == 404
  })
}

test "an override that doesn't fit is refused, naming the step, and the last one stays" {
  with_fleet((Fleet { ann, .. }) => {
    kept = steps_in(scenes.override(ann, "oslo", "x1", `{"hot":{"ceiling":1500}}`))
    for (changes, code, step) in [
      (`{"warm":{"ceiling":1999}}`, "ceiling_rises", "warm"),
      (`{"critical":{"ceiling":2001}}`, "ceiling_rises", "critical"),
      (`{"hot":{"trip":950}}`, "trip_out_of_order", "hot"),
      (`{"hot":{"release":801}}`, "release_too_close", "hot"),
      (`{"hot":{"ceiling":900},"tepid":{"trip":600}}`, "unknown_step", "tepid"),
    ] {
      refused = scenes.override(ann, "oslo", "x1", changes)
      expect refused.status() == 422
      expect refused.text_at("code") == code and refused.text_at("step") == step
    }

    for changes in [
      `{}`,
      `{"hot":{"celing":900}}`,
      `{"hot":{"ceiling":0}}`,
      `{"Hot":{"ceiling":900}}`,
      `{"hot":{"ceiling":900},"hot":{"trip":860}}`,
    ] {
      expect scenes.override(ann, "oslo", "x1", changes).status() == 400
    }

    expect steps_in(ann.get("/sites/oslo/tables/x1")) == kept
  })
}

test "a model with no base table can't be overridden" {
  with_fleet((Fleet { admin, ann, .. }) => {
    _ = admin.put("/models/x2", "")
    for model in ["x2", "x3"] {
      expect scenes.override(ann, "oslo", model, `{"hot":{"ceiling":1500}}`).status() == 404
      expect ann.get("/sites/oslo/tables/{model}").status() == 404
      expect ann.delete("/sites/oslo/overrides/{model}").status() == 404
    }
  })
}

test "only a site's operators and the admin reach its overrides" {
  with_fleet((Fleet { admin, mo, ann, bo }) => {
    expect scenes.override(admin, "oslo", "x1", `{"hot":{"ceiling":1500}}`).status() == 200
    _ = admin.delete("/sites/oslo/operators/ann")
    for outsider in [mo, ann, bo] {
      expect outsider.get("/sites/oslo/overrides/x1").status() == 404
      expect outsider.get("/sites/oslo/tables/x1").status() == 404
      expect outsider.delete("/sites/oslo/overrides/x1").status() == 404
      expect scenes.override(outsider, "oslo", "x1", `{"hot":{"ceiling":900}}`).status() == 404
    }

    expect admin.get("/sites/oslo/overrides/x1").int_at("steps.hot.ceiling") == 1500
  })
}

test "a new base table shows through wherever an override gave no value" {
  with_fleet((Fleet { mo, ann, .. }) => {
    _ = scenes.override(ann, "oslo", "x1", `{"hot":{"ceiling":1500}}`)
    (new_warm, new_hot) = (Step { ..warm, ceiling: 2800 }, Step { ..hot, trip: 870, ceiling: 1900 })
    expect scenes.publish(mo, "x1", [new_warm, new_hot]).status() == 200
    expect steps_in(ann.get("/sites/oslo/tables/x1"))
      == [new_warm, Step { ..new_hot, ceiling: 1500 }]
  })
}

test "a base table that would break an override is refused until that's withdrawn" {
  with_fleet((Fleet { admin, mo, ann, .. }) => {
    kept = steps_in(scenes.override(ann, "oslo", "x1", `{"hot":{"trip":750,"release":700}}`))
    breaking: List<(List<Step>, Int, Str)> = [
      ([warm, critical], 50, "unknown_step"),
      ([Step { ..warm, trip: 750 }, hot], 50, "trip_out_of_order"),
      ([Step { ..hot, release: 700 }], 51, "release_too_close"),
    ]

    for (steps, margin, problem) in breaking {
      refused = scenes.publish(admin, "x1", steps, margin)
      expect refused.status() == 409 and refused.text_at("problem") == problem
      expect refused.text_at("site") == "oslo" and refused.text_at("step") == "hot"
    }

    expect steps_in(mo.get("/models/x1/table")) == [warm, hot, critical]
    expect steps_in(ann.get("/sites/oslo/tables/x1")) == kept
    _ = ann.delete("/sites/oslo/overrides/x1")
    expect scenes.publish(mo, "x1", [warm, critical]).status() == 200
  })
}

test "an owner is only told about overrides at their own sites" {
  with_fleet((Fleet { admin, mo, ann, bo }) => {
    _ = scenes.override(bo, "lima", "x1", `{"hot":{"ceiling":1500}}`)
    one_hidden = scenes.publish(mo, "x1", [warm])
    expect one_hidden.status() == 409 and one_hidden.text_at("code") == "breaks_override"
    expect not one_hidden.body.contains("lima") and not one_hidden.body.contains("hot")

    _ = scenes.override(ann, "oslo", "x1", `{"critical":{"ceiling":700}}`)
    expect scenes.publish(mo, "x1", [warm]).body == one_hidden.body

    _ = admin.put("/sites/oslo/operators/mo", "")
    own = scenes.publish(mo, "x1", [warm])
    expect own.text_at("site") == "oslo" and own.text_at("step") == "critical"
  })
}

// This is a leak that README.md owns up to. If it's ever closed, change that page and NOTES.md.
test "an owner can work out a hidden ceiling from which base tables are refused" {
  with_fleet((Fleet { mo, ann, .. }) => {
    _ = scenes.override(ann, "oslo", "x1", `{"hot":{"ceiling":1234}}`)
    var fits = 800, too_high = 2001, tries = 0
    while too_high - fits > 1 {
      ceiling = (fits + too_high) / 2
      status = scenes.publish(mo, "x1", [warm, hot, Step { ..critical, ceiling }]).status()
      if status == 409 { too_high = ceiling } else { fits = ceiling }
      tries += 1
    }

    expect fits == 1234 and tries <= 11

    // Each guess that fitted was really published.
    expect steps_in(ann.get("/sites/oslo/tables/x1"))[2].ceiling == 1234
  })
}

test "an owner whose own override is in the way learns nothing of anyone else's" {
  with_fleet((Fleet { admin, mo, ann, bo }) => {
    _ = admin.put("/sites/oslo/operators/mo", "")
    _ = scenes.override(ann, "oslo", "x1", `{"critical":{"ceiling":700}}`)
    alone = scenes.publish(mo, "x1", [warm])
    expect alone.status() == 409

    // Lima is checked before Oslo.
    _ = scenes.override(bo, "lima", "x1", `{"hot":{"ceiling":1500}}`)
    expect scenes.publish(mo, "x1", [warm]).body == alone.body
  })
}

// Each fits the tables as they were, but together they'd make the ceiling rise. `simulate` tries
// them in many orders.
test "of an override and a base table that clash and arrive at once, just one is saved" {
  with_fleet((Fleet { mo, ann, bo, .. }) => {
    statuses = simulate(only: [], () => tasks.map_index(3, sender => match sender {
      0 => scenes.publish(mo, "x1", [Step { ..warm, ceiling: 2200 }, hot, critical]).status()
      1 => scenes.override(ann, "oslo", "x1", `{"hot":{"ceiling":2500}}`).status()
      else => scenes.override(bo, "lima", "x1", `{"hot":{"ceiling":2100}}`).status()
    }))

    expect statuses == [200, 422, 200] or statuses == [409, 200, 200]
    ceilings = steps_in(ann.get("/sites/oslo/tables/x1")).map(step => step.ceiling)
    expect ceilings == if statuses[0] == 200 { [2200, 2000, 800] } else { [3000, 2500, 800] }
  })
}

// This has a short set-up, so that `simulate` has time for more orders than the test above.
test "a step can't be both dropped and overridden at once" {
  with_server(() => {
    admin = log_in("admin")
    for path in ["/models/x1", "/sites/oslo"] { _ = admin.put(path, "") }
    _ = scenes.publish(admin, "x1", [warm, hot])
    statuses = simulate(only: [], () => tasks.map_index(2, sender => match sender {
      0 => scenes.publish(admin, "x1", [warm]).status()
      else => scenes.override(admin, "oslo", "x1", `{"hot":{"ceiling":1500}}`).status()
    }))

    expect statuses == [200, 422] or statuses == [409, 200]
  })
}

// A base table is written before it's checked, so only the rollback keeps a refused one out.
test "whatever fails, a refused base table isn't saved, and an override is saved whole or not at all" {
  set_time_limit(5m)
  with_server(() => {
    admin = log_in("admin")
    for path in ["/models/x1", "/sites/oslo"] { _ = admin.put(path, "") }
    _ = scenes.publish(admin, "x1", [warm, hot])
    before = steps_in(scenes.override(admin, "oslo", "x1", `{"hot":{"ceiling":2500}}`))

    // The base table fits neither override, so it has to be refused in any order.
    (published, filed) = simulate(
      () => (
        scenes.publish(admin, "x1", [Step { ..warm, trip: 800, ceiling: 2200 }, hot]),
        scenes.override(
          admin,
          "oslo",
          "x1",
          `{"warm":{"ceiling":1200},"hot":{"trip":750,"release":0,"ceiling":1000}}`,
        ),
      )
    )

    expect published.end is not :status(200)
    expect steps_in(admin.get("/models/x1/table")) == [warm, hot]
    after = [Step { ..warm, ceiling: 1200 }, Step { ..hot, trip: 750, release: 0, ceiling: 1000 }]
    now = steps_in(admin.get("/sites/oslo/tables/x1"))
    expect now == after or (now == before and filed.end is not :status(200))
  })
}

test "a model's first table isn't logged as damage" {
  with_server(() => {
    mo = add_owner(log_in("admin"), "mo", "x1")
    since = scenarios.checkpoint()
    expect scenes.publish(mo, "x1", [warm]).status() == 200
    expect not since.was_logged(scenes.damage_warning)
  })
}

test "nothing that the service itself has saved is logged as damage" {
  with_server(() => {
    admin = log_in("admin")
    for path in ["/models/x1", "/sites/oslo"] { _ = admin.put(path, "") }
    since = scenarios.checkpoint()

    // Three changes can reach each state of a model and a site, and try each change there.
    for _ in 0..3 {
      _ = match each(0..3) {
        0 => scenes.publish(admin, "x1", [warm, hot])
        1 => scenes.override(admin, "oslo", "x1", `{"hot":{"ceiling":1500}}`)
        else => admin.delete("/sites/oslo/overrides/x1")
      }
    }

    expect not since.was_logged(scenes.damage_warning)
  })
}
