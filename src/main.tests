// Sends the server a long run of random changes, and compares it with a plain model of the spec.
import json
import random { Rng }
import server/scenarios
import ./scenes { Fleet, steps_in }
import ./throttle { Change, Override, Step }

with scenarios

const sites: List<Text> = ["oslo", "lima"]

data Model { margin: Int, base: List<Step>, overrides: Map<Text, Override> = Map() }

fn Model.steps_at(self, site: Str) -> List<Step> {
  var steps = copy @base
  for edit step in steps {
    change = @overrides.get(site)?.get(step.name) else continue
    if change.trip is some(trip) { step.trip = trip }
    if change.release is some(release) { step.release = release }
    if change.ceiling is some(ceiling) { step.ceiling = ceiling }
  }

  steps
}

fn Model.is_sound_at(self, site: Str) -> Bool {
  steps = @steps_at(site)
  trips = steps.map(step => step.trip)
  trips.is_sorted()
    and Set.of(trips).size == trips.size
    and steps.map(step => -step.ceiling).is_sorted()
    and steps.all(step => step.release + @margin <= step.trip)
    and (@overrides.get(site) else Map()).all((name, _) => steps.any(step => step.name == name))
}

// Neighbors' ranges overlap a little, so that ties and near misses are common.
fn random_steps(edit rng: Rng) -> List<Step> {
  var steps = List<Step>()
  for at in 0..4 {
    if rng.below(6) == 0 { continue }
    (trip, release) = (700 + 3 * at + rng.below(4), 696 + 3 * at + rng.below(4))
    steps.push(Step { name: "s{at}", trip, release, ceiling: 2000 - 2 * at + rng.below(4) })
  }

  steps
}

fn random_override(edit rng: Rng) -> Override {
  var override: Override = Map()
  for step in random_steps(edit rng) {
    if rng.below(2) == 0 { continue }
    override[step.name] = Change {
      trip: if rng.below(2) == 0 { step.trip } else { none },
      release: if rng.below(2) == 0 { step.release } else { none },
      ceiling: if rng.below(2) == 0 { step.ceiling } else { none },
    }
  }

  override
}

// Each of these makes one change, and returns the status that it should get and did.

fn publish_one(edit rng: Rng, edit model: Model, fleet: Fleet) -> Int {
  next = Model { ..copy model, margin: rng.below(3), base: random_steps(edit rng) }
  expected = if next.base.is_empty() {
    400
  } else if not next.is_sound_at("no site") {
    422
  } else if sites.all(site => next.is_sound_at(site)) {
    200
  } else {
    409
  }

  expect scenes.publish(fleet.mo, "x1", next.base, next.margin).status() == expected
  if expected == 200 { model = next }
  expected
}

fn override_one(edit rng: Rng, edit model: Model, fleet: Fleet, site: Str) -> Int {
  var next = copy model
  changes = random_override(edit rng)
  next.overrides[site] = changes
  expected = if changes.is_empty() { 400 } else if next.is_sound_at(site) { 200 } else { 422 }
  expect scenes.override(fleet.admin, site, "x1", json.encode(changes)).status() == expected
  if expected == 200 { model = next }
  expected
}

fn withdraw_one(edit model: Model, fleet: Fleet, site: Str) -> Int {
  expected = if model.overrides.swap_remove(site) is none { 404 } else { 204 }
  expect fleet.admin.delete("/sites/{site}/overrides/x1").status() == expected
  expected
}

fn expect_to_match(model: Model, fleet: Fleet) {
  for site in sites {
    expected = model.steps_at(site)
    expect steps_in(fleet.admin.get("/sites/{site}/tables/x1")) == expected

    found = scenes.search(fleet.admin, "/steps", "site = '{site}'").json_at("items")
    expect json.decode<List<Step>>(found) == if model.overrides.has(site) { expected } else { [] }
  }
}

test "what's accepted, fetched and found follows a plain model" {
  set_time_limit(5m)
  scenes.with_fleet(fleet => {
    var rng = random.new(2027), seen = Set<Text>()
    var model = Model { margin: 50, base: [scenes.warm, scenes.hot, scenes.critical] }
    for _ in 0..300 {
      site = sites[rng.below(2)]
      _ = seen.add(match rng.below(5) {
        0 | 1 => "publish {publish_one(edit rng, edit model, fleet)}"
        2 | 3 => "override {override_one(edit rng, edit model, fleet, site)}"
        else => "withdraw {withdraw_one(edit model, fleet, site)}"
      })

      expect_to_match(model, fleet)
    }

    for outcome in [
      "publish 200", "publish 409", "publish 422", "override 200", "override 422", "withdraw 204",
    ] {
      expect seen.has(outcome)
    }
  })
}
