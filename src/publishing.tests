// Publishing a base table, and what its refusal tells the owner.
import server/scenarios { kill, start }
import ./samples { critical, hot, warm }
import ./scenes { Fleet, add_owner, add_user, log_in, steps_in, with_fleet, with_server }
import ./throttle { Step }

with scenarios

test "a published table replaces the last one whole, and outlasts a restart" {
  with_server(() => {
    admin = log_in("admin")
    (mo, ann) = (add_owner(admin, "mo", "x1"), add_user(admin, "ann"))
    expect ann.get("/models/x1/table").status() == 404
    expect steps_in(scenes.publish(mo, "x1", [warm, hot])) == [warm, hot]

    cooler = Step { ..hot, trip: -100, release: -130 }
    expect scenes.publish(mo, "x1", [cooler, critical], margin: 30).status() == 200
    kill()
    start([])
    shown = ann.get("/models/x1/table")
    expect steps_in(shown) == [cooler, critical] and shown.int_at("margin") == 30
  })
}

test "only a model's owners and the admin publish its table" {
  with_server(() => {
    admin = log_in("admin")
    (mo, other) = (add_owner(admin, "mo", "x1"), add_owner(admin, "pat", "x2"))
    expect scenes.publish(other, "x1", [warm]).status() == 403
    expect scenes.publish(admin, "x3", [warm]).status() == 404
    expect scenes.publish(admin, "x1", [warm]).status() == 200

    _ = admin.delete("/models/x1/owners/mo")
    expect scenes.publish(mo, "x1", [hot]).status() == 403
    expect steps_in(mo.get("/models/x1/table")) == [warm]
  })
}

test "a table that breaks a rule is refused, naming the step" {
  with_server(() => {
    admin = log_in("admin")
    mo = add_owner(admin, "mo", "x1")
    refused = scenes.publish(mo, "x1", [warm, Step { ..hot, ceiling: 3001 }])
    expect refused.status() == 422 and refused.text_at("code") == "ceiling_rises"
    expect refused.text_at("step") == "hot" and refused.text_at("neighbor") == "warm"
    expect refused.text_at("error")
      == `The ceiling would rise with temperature between steps "hot" and "warm".`
    expect scenes.publish(mo, "x1", [warm], margin: 51).text_at("code") == "release_too_close"
    expect scenes.publish(mo, "x1", [hot, warm]).text_at("code") == "trip_out_of_order"
    expect scenes.publish(mo, "x1", [warm, warm]).text_at("code") == "repeated_step"
    expect mo.get("/models/x1/table").status() == 404
  })
}

test "numbers have to be whole and in range, and a table needs a step" {
  with_server(() => {
    mo = add_owner(log_in("admin"), "mo", "x1")
    expect scenes.publish(mo, "x1", []).status() == 400
    expect scenes.publish(mo, "x1", [warm], margin: -1).status() == 400
    for numbers in [
      `"trip":700.5,"release":650,"ceiling":3000`,
      `"trip":700,"release":-2732,"ceiling":3000`,
      `"trip":9223372036854775807,"release":650,"ceiling":3000`,
      `"trip":700,"release":650,"ceiling":0`,
      `"trip":700,"release":650`,
    ] {
      body = `{"margin":0,"steps":[{"name":"warm",` + numbers + `}]}`
      expect mo.put("/models/x1/table", body).status() == 400
    }
  })
}

test "a new base table shows through wherever an override gave no value" {
  with_fleet((Fleet { mo, ann, .. }) => {
    _ = scenes.override(ann, "oslo", "x1", `{"hot":{"ceiling":1500}}`)
    (new_warm, new_hot) = (Step { ..warm, ceiling: 2800 }, Step { ..hot, trip: 870, ceiling: 1900 })
    expect scenes.publish(mo, "x1", [new_warm, new_hot]).status() == 200
    expect steps_in(ann.get("/sites/oslo/tables/x1"))
      == [new_warm, Step { ..new_hot, ceiling: 1500 }]
  })
}

test "a base table that would break an override is refused until that's withdrawn" {
  with_fleet((Fleet { admin, mo, ann, .. }) => {
    kept = steps_in(scenes.override(ann, "oslo", "x1", `{"hot":{"trip":750,"release":700}}`))
    breaking: List<(List<Step>, Int, Str)> = [
      ([warm, critical], 50, "unknown_step"),
      ([Step { ..warm, trip: 750 }, hot], 50, "trip_out_of_order"),
      ([Step { ..hot, release: 700 }], 51, "release_too_close"),
    ]

    for (steps, margin, problem) in breaking {
      refused = scenes.publish(admin, "x1", steps, margin)
      expect refused.status() == 409 and refused.text_at("problem") == problem
      expect refused.text_at("site") == "oslo" and refused.text_at("step") == "hot"
    }

    expect steps_in(mo.get("/models/x1/table")) == [warm, hot, critical]
    expect steps_in(ann.get("/sites/oslo/tables/x1")) == kept
    _ = ann.delete("/sites/oslo/overrides/x1")
    expect scenes.publish(mo, "x1", [warm, critical]).status() == 200
  })
}

test "an owner is only told about overrides at their own sites" {
  with_fleet((Fleet { admin, mo, ann, bo }) => {
    _ = scenes.override(bo, "lima", "x1", `{"hot":{"ceiling":1500}}`)
    one_hidden = scenes.publish(mo, "x1", [warm])
    expect one_hidden.status() == 409 and one_hidden.text_at("code") == "breaks_override"
    expect not one_hidden.body.contains("lima") and not one_hidden.body.contains("hot")

    _ = scenes.override(ann, "oslo", "x1", `{"critical":{"ceiling":700}}`)
    expect scenes.publish(mo, "x1", [warm]).body == one_hidden.body

    _ = admin.put("/sites/oslo/operators/mo", "")
    own = scenes.publish(mo, "x1", [warm])
    expect own.text_at("site") == "oslo" and own.text_at("step") == "critical"
  })
}

// This is a leak that README.md owns up to. If it's ever closed, change that page and NOTES.md.
test "an owner can work out a hidden ceiling from which base tables are refused" {
  with_fleet((Fleet { mo, ann, .. }) => {
    _ = scenes.override(ann, "oslo", "x1", `{"hot":{"ceiling":1234}}`)
    var fits = 800, too_high = 2001, tries = 0
    while too_high - fits > 1 {
      ceiling = (fits + too_high) / 2
      status = scenes.publish(mo, "x1", [warm, hot, Step { ..critical, ceiling }]).status()
      if status == 409 { too_high = ceiling } else { fits = ceiling }
      tries += 1
    }

    expect fits == 1234 and tries <= 11

    // Each guess that fitted was really published.
    expect steps_in(ann.get("/sites/oslo/tables/x1"))[2].ceiling == 1234
  })
}

test "an owner whose own override is in the way learns nothing of anyone else's" {
  with_fleet((Fleet { admin, mo, ann, bo }) => {
    _ = admin.put("/sites/oslo/operators/mo", "")
    _ = scenes.override(ann, "oslo", "x1", `{"critical":{"ceiling":700}}`)
    alone = scenes.publish(mo, "x1", [warm])
    expect alone.status() == 409

    // Lima is checked before Oslo.
    _ = scenes.override(bo, "lima", "x1", `{"hot":{"ceiling":1500}}`)
    expect scenes.publish(mo, "x1", [warm]).body == alone.body
  })
}
