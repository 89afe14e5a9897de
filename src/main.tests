// Sends the server a long run of random changes, and compares it with a plain model of the spec.
import json
import random { Rng }
import server/scenarios { TestClient }
import ./samples { critical, hot, warm }
import ./scenes { Fleet, steps_in }
import ./throttle { Change, Override, Step }

with scenarios

const sites: List<Text> = ["oslo", "lima"]

data PlainDerating is json.Json { earlier: Int?, percent: Int?, at_most: Int?, models: List<Text>? }

data Model {
  name: Text,
  margin: Int,
  base: List<Step>,
  overrides: Map<Text, Override> = Map(),
  deratings: Map<(Text, Text), PlainDerating> = Map(),  // those that cover it, by site and name
}

fn Model.is_derated_at(self, site: Str) -> Bool { @deratings.any((key, _) => key.0 == site) }

fn Model.has_table_at(self, site: Str) -> Bool { @overrides.has(site) or @is_derated_at(site) }

fn Model.steps_at(self, site: Str) -> List<Step> {
  var earlier = 0, percent = 100, at_most = 1_000_000
  for (at, _), each in @deratings {
    if at != site { continue }
    earlier = max(earlier, each.earlier else 0)
    percent = min(percent, each.percent else 100)
    at_most = min(at_most, each.at_most else 1_000_000)
  }

  @merged_at(site).map(step => Step {
    name: step.name,
    trip: step.trip - earlier,
    release: step.release - earlier,
    ceiling: min(max(step.ceiling * percent / 100, 1), at_most),
  })
}

fn Model.merged_at(self, site: Str) -> List<Step> {
  var steps = copy @base
  for edit step in steps {
    change = @overrides.get(site)?.get(step.name) else continue
    if change.trip is some(trip) { step.trip = trip }
    if change.release is some(release) { step.release = release }
    if change.ceiling is some(ceiling) { step.ceiling = ceiling }
  }

  steps
}

fn Model.is_sound_at(self, site: Str) -> Bool {
  steps = @merged_at(site)
  trips = steps.map(step => step.trip)
  trips.is_sorted()
    and Set.of(trips).size == trips.size
    and steps.map(step => -step.ceiling).is_sorted()
    and steps.all(step => step.release + @margin <= step.trip)
    and (@overrides.get(site) else Map()).all((name, _) => steps.any(step => step.name == name))
}

// Neighbors' ranges overlap a little, so that ties and near misses are common.
fn random_steps(edit rng: Rng) -> List<Step> {
  var steps = List<Step>()
  for at in 0..4 {
    if rng.below(6) == 0 { continue }
    (trip, release) = (700 + 3 * at + rng.below(4), 696 + 3 * at + rng.below(4))
    steps.push(Step { name: "s{at}", trip, release, ceiling: 2000 - 2 * at + rng.below(4) })
  }

  steps
}

fn random_override(edit rng: Rng) -> Override {
  var override: Override = Map()
  for step in random_steps(edit rng) {
    if rng.below(2) == 0 { continue }
    override[step.name] = Change {
      trip: if rng.below(2) == 0 { step.trip } else { none },
      release: if rng.below(2) == 0 { step.release } else { none },
      ceiling: if rng.below(2) == 0 { step.ceiling } else { none },
    }
  }

  override
}

// Moves all the steps together, which always fits, but often leaves one that needs its neighbor.
fn shifted_override(edit rng: Rng, base: [Step]) -> Override {
  (later, faster) = (rng.below(9) - 4, rng.below(9) - 4)
  Map.of(base, step => {
    (
      step.name,
      Change {
        trip: step.trip + later,
        release: step.release + later,
        ceiling: step.ceiling + faster,
      },
    )
  })
}

// Each of these makes one change, and returns the status that it should get and did.

fn publish_one(edit rng: Rng, edit model: Model, fleet: Fleet) -> Int {
  next = Model { ..copy model, margin: rng.below(3), base: random_steps(edit rng) }
  expected = if next.base.is_empty() {
    400
  } else if not next.is_sound_at("no site") {
    422
  } else if sites.all(site => next.is_sound_at(site)) {
    200
  } else {
    409
  }

  expect scenes.publish(fleet.mo, model.name, next.base, next.margin).status() == expected
  if expected == 200 { model = next }
  expected
}

fn override_one(edit rng: Rng, edit model: Model, fleet: Fleet, site: Str) -> Int {
  var next = copy model
  changes = if rng.below(4) == 0 {
    shifted_override(edit rng, model.base)
  } else {
    random_override(edit rng)
  }

  next.overrides[site] = changes
  expected = if changes.is_empty() { 400 } else if next.is_sound_at(site) { 200 } else { 422 }
  expect scenes.override(fleet.admin, site, model.name, json.encode(changes)).status() == expected
  if expected == 200 { model = next }
  expected
}

fn withdraw_one(edit model: Model, fleet: Fleet, site: Str) -> Int {
  expected = if model.overrides.swap_remove(site) is none { 404 } else { 204 }
  expect fleet.admin.delete("/sites/{site}/overrides/{model.name}").status() == expected
  expected
}

fn drop_one(edit rng: Rng, edit model: Model, fleet: Fleet, site: Str) -> Int {
  step = "s{rng.below(4)}"
  var next = copy model, rest = model.overrides.get(site) else Map()
  was_named = rest.swap_remove(step) is not none
  if rest.is_empty() { _ = next.overrides.swap_remove(site) } else { next.overrides[site] = rest }
  expected = if not was_named { 404 } else if next.is_sound_at(site) { 200 } else { 422 }
  reply = scenes.drop_step(fleet.admin, site, model.name, step)
  expect reply.status() == expected
  if expected == 200 {
    model = next
    expect steps_in(reply) == model.steps_at(site)
  }

  expected
}

// Files or lifts one of three deratings. Most change values so little that filters still match
// some.
fn derate_one(edit rng: Rng, edit models: [Model], fleet: Fleet, site: Str) -> Int {
  key: (Text, Text) = (site, "d{rng.below(3)}")
  path = "/sites/{site}/deratings/{key.1}"
  if rng.below(2) == 0 {
    expected = if models.any(model => model.deratings.has(key)) { 204 } else { 404 }
    expect fleet.admin.delete(path).status() == expected
    for edit model in models { _ = model.deratings.swap_remove(key) }
    return expected
  }

  new = PlainDerating {
    earlier: if rng.below(2) == 0 { 1 + rng.below(5) } else { none },
    percent: if rng.below(4) == 0 { 97 + rng.below(3) } else { none },
    at_most: if rng.below(2) == 0 { 1950 + 10 * rng.below(7) } else { none },
    models: if rng.below(2) == 0 { [models[rng.below(models.size)].name] } else { none },
  }

  expected = if (new.earlier else new.percent else new.at_most) is none { 400 } else { 200 }
  expect fleet.admin.put(path, json.encode(new)).status() == expected
  if expected == 400 { return expected }
  for edit model in models {
    _ = model.deratings.swap_remove(key)
    if new.models is some(names) and not names.has(model.name) { continue }
    model.deratings[key] = new
  }

  expected
}

fn expect_to_match(model: Model, fleet: Fleet) {
  for site in sites {
    expected = model.steps_at(site)
    expect steps_in(fleet.admin.get("/sites/{site}/tables/{model.name}")) == expected

    filed = fleet.admin.get("/sites/{site}/overrides/{model.name}")
    match model.overrides.get(site) {
      some(changes) => expect json.decode<Override>(filed.json_at("steps")) == changes
      none => expect filed.status() == 404
    }

    found = scenes.search(fleet.admin, "/steps", "site = '{site}'").json_at("items")
    expect json.decode<List<Step>>(found) == if model.has_table_at(site) { expected } else { [] }
  }
}

test "what's accepted, fetched and found follows a plain model" {
  set_time_limit(5m)
  scenes.with_fleet(fleet => {
    var rng = random.new(2027), seen = Set<Text>()
    var models = [Model { name: "x1", margin: 50, base: [warm, hot, critical] }]
    for _ in 0..600 {
      site = sites[rng.below(2)]
      _ = seen.add(match rng.below(10) {
        0 | 1 => "publish {publish_one(edit rng, edit models[0], fleet)}"
        2 | 3 => "override {override_one(edit rng, edit models[0], fleet, site)}"
        4 => "withdraw {withdraw_one(edit models[0], fleet, site)}"
        5 | 6 | 7 => "drop {drop_one(edit rng, edit models[0], fleet, site)}"
        else => "derate {derate_one(edit rng, edit models, fleet, site)}"
      })

      expect_to_match(models[0], fleet)
    }

    for outcome in [
      "publish 200", "publish 409", "publish 422", "override 200", "override 422", "withdraw 204",
      "derate 200", "derate 204", "drop 200", "drop 404", "drop 422",
    ] {
      expect seen.has(outcome)
    }
  })
}

// ## What each person finds

data PlainStep is json.Json {
  table_id: Text,
  site: Text?,
  margin: Int,
  name: Text,
  trip: Int,
  release: Int,
  ceiling: Int,
  overridden: Bool,
  derated: Bool,
}

data PlainTable is json.Json {
  model: Text,
  site: Text?,
  margin: Int,
  steps: List<Step>,
  derated: Bool,
}

fn PlainTable.id(self) -> Text {
  if @site is some(site) { "{@model}@{site}" } else { @model }
}

// Every table that someone who manages these sites may see, with its steps as a search has them.
fn visible_tables(models: [Model], managed: Set<Text>) -> List<(PlainTable, List<PlainStep>)> {
  var found = List<(PlainTable, List<PlainStep>)>()
  for model in models {
    var places: List<Text?> = [none]
    for site in managed {
      if model.has_table_at(site) { places.push(site) }
    }

    for site in places {
      steps = model.steps_at(site else "no site")
      derated = model.is_derated_at(site else "no site")
      shown = PlainTable { model: model.name, site, margin: model.margin, steps, derated }
      found.push(
        (
          shown,
          steps.map(step => PlainStep {
            table_id: shown.id(),
            site,
            margin: model.margin,
            name: step.name,
            trip: step.trip,
            release: step.release,
            ceiling: step.ceiling,
            overridden: model.overrides.get(site else "no site")?.get(step.name) is not none,
            derated,
          }),
        )
      )
    }
  }

  found
}

type Condition =
  | anything
  | changed
  | derated
  | at_lima
  | not_at_oslo
  | trip_from(Int)
  | release_below(Int)
  | ceiling_is(Int)

fn random_condition(edit rng: Rng) -> Condition {
  match rng.below(8) {
    0 => :anything
    1 => :changed
    2 => :at_lima
    3 => :not_at_oslo
    4 => :trip_from(700 + rng.below(13))
    5 => :release_below(696 + rng.below(13))
    6 => :derated
    else => :ceiling_is(1994 + rng.below(10))
  }
}

fn Condition.filter(self) -> Text {
  match self {
    :anything => "true"
    :changed => "overridden"
    :derated => "derated"
    :at_lima => "site = 'lima'"
    :not_at_oslo => "site != 'oslo'"
    :trip_from(trip) => "trip >= {trip}"
    :release_below(release) => "release < {release}"
    :ceiling_is(ceiling) => "ceiling = {ceiling}"
  }
}

fn Condition.holds_of(self, step: PlainStep) -> Bool {
  match self {
    :anything => true
    :changed => step.overridden
    :derated => step.derated
    :at_lima => step.site == "lima"
    :not_at_oslo => step.site != "oslo"
    :trip_from(trip) => step.trip >= trip
    :release_below(release) => step.release < release
    :ceiling_is(ceiling) => step.ceiling == ceiling
  }
}

// Follows a search to its end. Each page has to be as full as it can be, and to have the total.
fn expect_pages<T: json.Json + Equal + Owned>(
  person: TestClient,
  path: Str,
  filter: Str,
  sort: Str,
  size: Int,
  expected: [T],
) {
  var after = "", done: Size = 0
  loop {
    page = scenes.search(person, path, filter, sort, "&limit={size}&after={after}")
    items = json.decode<List<T>>(page.json_at("items"))
    expect items == expected[done..].first_items(size) and page.int_at("total") == expected.size
    done += items.size
    expect page.body.contains(`"next"`) == (done < expected.size)
    if done == expected.size { return }
    after = page.text_at("next")
  }
}

fn expect_searches_to_match(
  edit rng: Rng,
  models: [Model],
  person: TestClient,
  managed: Set<Text>,
) {
  visible = visible_tables(models, managed)
  wanted = random_condition(edit rng)
  steps = visible.flat_map(((_, rows)) => rows.filter(row => wanted.holds_of(row)))
  by_ceiling = steps.sorted_by(row => (-row.ceiling, row.table_id[..], row.name[..]))
  expect_pages(
    person,
    "/steps",
    wanted.filter(),
    "-ceiling,table_id,name",
    3 + rng.below(6),
    by_ceiling,
  )

  is_negated = rng.below(3) == 0
  filter = "{if is_negated { "not " } else { "" }}steps.any({wanted.filter()})"
  tables = visible
    .filter(((_, rows)) => rows.any(row => wanted.holds_of(row)) != is_negated)
    .map(((shown, _)) => shown)
  by_trip = tables.sorted_by(shown => (shown.steps[0].trip, shown.id()))
  expect_pages(person, "/tables", filter, "steps.trip,id", 1 + rng.below(3), by_trip)
}

// The two models' steps have the same names, so that a statement which mixes them up is noticed.
test "each person's results, counts and pages follow the model, as they gain and lose sites" {
  set_time_limit(5m)
  scenes.with_fleet(fleet => {
    var rng = random.new(each(0..3)), models = List<Model>(), hidden_count = 0, hidden_deratings = 0
    for name in ["x1", "x2"] {
      base = [Step { name: "s0", trip: 700, release: 690, ceiling: 2000 }]
      for path in ["/models/{name}", "/models/{name}/owners/mo"] { _ = fleet.admin.put(path, "") }
      expect scenes.publish(fleet.mo, name, base, margin: 0).status() == 200
      models.push(Model { name, margin: 0, base })
    }

    people = [fleet.ann, fleet.bo, fleet.mo, fleet.admin]
    var managed: List<Set<Text>> = [Set.of(sites[..1]), Set.of(sites[1..]), Set(), Set.of(sites)]
    for _ in 0..180 {
      (site, which, who) = (sites[rng.below(2)], rng.below(2), rng.below(3))
      match rng.below(15) {
        0 | 1 | 2 => _ = publish_one(edit rng, edit models[which], fleet)
        3 => _ = withdraw_one(edit models[which], fleet, site)
        4 => toggle_operator(fleet, people[who], edit managed[who], site)
        5 | 6 | 7 => _ = derate_one(edit rng, edit models, fleet, site)
        8 | 9 => _ = drop_one(edit rng, edit models[which], fleet, site)
        else => _ = override_one(edit rng, edit models[which], fleet, site)
      }

      for model in models {
        expect steps_in(fleet.admin.get("/sites/{site}/tables/{model.name}"))
          == model.steps_at(site)
      }

      asker = rng.below(4)
      expect_searches_to_match(edit rng, models, people[asker], managed[asker])
      if models.any(model => model.overrides.any((at, _) => not managed[asker].has(at))) {
        hidden_count += 1
      }

      if models.any(model => model.deratings.any((key, _) => not managed[asker].has(key.0))) {
        hidden_deratings += 1
      }
    }

    // Many of the searches had something to hide.
    expect hidden_count >= 20 and hidden_deratings >= 20
  })
}

fn toggle_operator(fleet: Fleet, person: TestClient, edit managed: Set<Text>, site: Str) {
  path = "/sites/{site}/operators/{person.name}"
  if managed.has(site) {
    _ = managed.swap_remove(site)
    expect fleet.admin.delete(path).status() == 204
  } else {
    _ = managed.add(site)
    expect fleet.admin.put(path, "").status() == 204
  }
}
