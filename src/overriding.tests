// Filing and withdrawing an override. drops.tests has the tests of dropping one of its steps.
import server/scenarios
import ./samples { critical, hot, warm }
import ./scenes { Fleet, steps_in, with_fleet }
import ./throttle { Step }

with scenarios

test "an override changes its own site's table, until it's replaced or withdrawn" {
  with_fleet((Fleet { mo, ann, bo, .. }) => {
    slower = [warm, Step { ..hot, ceiling: 1500 }, critical]
    expect steps_in(scenes.override(ann, "oslo", "x1", `{"hot":{"ceiling":1500}}`)) == slower
    expect steps_in(ann.get("/sites/oslo/tables/x1")) == slower
    expect ann.get("/sites/oslo/overrides/x1").body == `{"steps":{"hot":{"ceiling":1500}}}`
    expect steps_in(bo.get("/sites/lima/tables/x1")) == [warm, hot, critical]
    expect steps_in(mo.get("/models/x1/table")) == [warm, hot, critical]

    _ = scenes.override(ann, "oslo", "x1", `{"warm":{"trip":600,"release":0}}`)
    earlier = [Step { ..warm, trip: 600, release: 0 }, hot, critical]
    expect steps_in(ann.get("/sites/oslo/tables/x1")) == earlier

    expect ann.delete("/sites/oslo/overrides/x1").status() == 204
    expect steps_in(ann.get("/sites/oslo/tables/x1")) == [warm, hot, critical]
    expect ann.get("/sites/oslo/overrides/x1").status() == 404
    expect ann.delete("/sites/oslo/overrides/x1").status() == 404
  })
}

test "an override that doesn't fit is refused, naming the step, and the last one stays" {
  with_fleet((Fleet { ann, .. }) => {
    kept = steps_in(scenes.override(ann, "oslo", "x1", `{"hot":{"ceiling":1500}}`))
    for (changes, code, step) in [
      (`{"warm":{"ceiling":1999}}`, "ceiling_rises", "warm"),
      (`{"critical":{"ceiling":2001}}`, "ceiling_rises", "critical"),
      (`{"hot":{"trip":950}}`, "trip_out_of_order", "hot"),
      (`{"hot":{"release":801}}`, "release_too_close", "hot"),
      (`{"hot":{"ceiling":900},"tepid":{"trip":600}}`, "unknown_step", "tepid"),
    ] {
      refused = scenes.override(ann, "oslo", "x1", changes)
      expect refused.status() == 422
      expect refused.text_at("code") == code and refused.text_at("step") == step
    }

    for changes in [
      `{}`,
      `{"hot":{"celing":900}}`,
      `{"hot":{"ceiling":0}}`,
      `{"Hot":{"ceiling":900}}`,
      `{"hot":{"ceiling":900},"hot":{"trip":860}}`,
    ] {
      expect scenes.override(ann, "oslo", "x1", changes).status() == 400
    }

    expect steps_in(ann.get("/sites/oslo/tables/x1")) == kept
  })
}

test "a model with no base table can't be overridden" {
  with_fleet((Fleet { admin, ann, .. }) => {
    _ = admin.put("/models/x2", "")
    for model in ["x2", "x3"] {
      expect scenes.override(ann, "oslo", model, `{"hot":{"ceiling":1500}}`).status() == 404
      expect ann.get("/sites/oslo/tables/{model}").status() == 404
      expect ann.delete("/sites/oslo/overrides/{model}").status() == 404
    }
  })
}

test "only a site's operators and the admin reach its overrides" {
  with_fleet((Fleet { admin, mo, ann, bo }) => {
    expect scenes.override(admin, "oslo", "x1", `{"hot":{"ceiling":1500}}`).status() == 200
    _ = admin.delete("/sites/oslo/operators/ann")
    for outsider in [mo, ann, bo] {
      expect outsider.get("/sites/oslo/overrides/x1").status() == 404
      expect outsider.get("/sites/oslo/tables/x1").status() == 404
      expect outsider.delete("/sites/oslo/overrides/x1").status() == 404
      expect scenes.override(outsider, "oslo", "x1", `{"hot":{"ceiling":900}}`).status() == 404
    }

    expect admin.get("/sites/oslo/overrides/x1").int_at("steps.hot.ceiling") == 1500
  })
}
