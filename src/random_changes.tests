// Sends the server a long run of random changes, and compares it with the plain model.
import json
import random { Rng }
import server/scenarios
import ./generators { random_derating, random_override, random_steps, shifted_override }
import ./plain_model { Model }
import ./samples { critical, hot, warm }
import ./scenes { Fleet, steps_in }
import ./throttle { Override, Step }

with scenarios

pub const sites: List<Text> = ["oslo", "lima"]

// Each of these makes one change, and returns the status that it should get and did.

pub fn publish_one(edit rng: Rng, edit model: Model, fleet: Fleet) -> Int {
  next = Model { ..copy model, margin: rng.below(3), base: random_steps(edit rng) }
  expected = if next.base.is_empty() {
    400
  } else if not next.is_sound_at("no site") {
    422
  } else if sites.all(site => next.is_sound_at(site)) {
    200
  } else {
    409
  }

  expect scenes.publish(fleet.mo, model.name, next.base, next.margin).status() == expected
  if expected == 200 { model = next }
  expected
}

pub fn override_one(edit rng: Rng, edit model: Model, fleet: Fleet, site: Str) -> Int {
  var next = copy model
  changes = if rng.below(4) == 0 {
    shifted_override(edit rng, model.base)
  } else {
    random_override(edit rng)
  }

  next.overrides[site] = changes
  expected = if changes.is_empty() { 400 } else if next.is_sound_at(site) { 200 } else { 422 }
  expect scenes.override(fleet.admin, site, model.name, json.encode(changes)).status() == expected
  if expected == 200 { model = next }
  expected
}

pub fn withdraw_one(edit model: Model, fleet: Fleet, site: Str) -> Int {
  expected = if model.overrides.swap_remove(site) is none { 404 } else { 204 }
  expect fleet.admin.delete("/sites/{site}/overrides/{model.name}").status() == expected
  expected
}

pub fn drop_one(edit rng: Rng, edit model: Model, fleet: Fleet, site: Str) -> Int {
  step = "s{rng.below(4)}"
  var next = copy model, rest = model.overrides.get(site) else Map()
  was_named = rest.swap_remove(step) is not none
  if rest.is_empty() { _ = next.overrides.swap_remove(site) } else { next.overrides[site] = rest }
  expected = if not was_named { 404 } else if next.is_sound_at(site) { 200 } else { 422 }
  reply = scenes.drop_step(fleet.admin, site, model.name, step)
  expect reply.status() == expected
  if expected == 200 {
    model = next
    expect steps_in(reply) == model.steps_at(site)
  }

  expected
}

// Files or lifts one of three deratings.
pub fn derate_one(edit rng: Rng, edit models: [Model], fleet: Fleet, site: Str) -> Int {
  key: (Text, Text) = (site, "d{rng.below(3)}")
  path = "/sites/{site}/deratings/{key.1}"
  if rng.below(2) == 0 {
    expected = if models.any(model => model.deratings.has(key)) { 204 } else { 404 }
    expect fleet.admin.delete(path).status() == expected
    for edit model in models { _ = model.deratings.swap_remove(key) }
    return expected
  }

  new = random_derating(edit rng, models)
  expected = if (new.earlier else new.percent else new.at_most) is none { 400 } else { 200 }
  expect fleet.admin.put(path, json.encode(new)).status() == expected
  if expected == 400 { return expected }
  for edit model in models {
    _ = model.deratings.swap_remove(key)
    if new.models is some(names) and not names.has(model.name) { continue }
    model.deratings[key] = new
  }

  expected
}

fn expect_to_match(model: Model, fleet: Fleet) {
  for site in sites {
    expected = model.steps_at(site)
    expect steps_in(fleet.admin.get("/sites/{site}/tables/{model.name}")) == expected

    filed = fleet.admin.get("/sites/{site}/overrides/{model.name}")
    match model.overrides.get(site) {
      some(changes) => expect json.decode<Override>(filed.json_at("steps")) == changes
      none => expect filed.status() == 404
    }

    found = scenes.search(fleet.admin, "/steps", "site = '{site}'").json_at("items")
    expect json.decode<List<Step>>(found) == if model.has_table_at(site) { expected } else { [] }
  }
}

test "what's accepted, fetched and found follows a plain model" {
  set_time_limit(5m)
  scenes.with_fleet(fleet => {
    var rng = random.new(2027), seen = Set<Text>()
    var models = [Model { name: "x1", margin: 50, base: [warm, hot, critical] }]
    for _ in 0..600 {
      site = sites[rng.below(2)]
      _ = seen.add(match rng.below(10) {
        0 | 1 => "publish {publish_one(edit rng, edit models[0], fleet)}"
        2 | 3 => "override {override_one(edit rng, edit models[0], fleet, site)}"
        4 => "withdraw {withdraw_one(edit models[0], fleet, site)}"
        5 | 6 | 7 => "drop {drop_one(edit rng, edit models[0], fleet, site)}"
        else => "derate {derate_one(edit rng, edit models, fleet, site)}"
      })

      expect_to_match(models[0], fleet)
    }

    for outcome in [
      "publish 200", "publish 409", "publish 422", "override 200", "override 422", "withdraw 204",
      "derate 200", "derate 204", "drop 200", "drop 404", "drop 422",
    ] {
      expect seen.has(outcome)
    }
  })
}
