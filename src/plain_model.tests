// A plain model of the spec, to compare the server with. It calls none of the server's code.
import json
import ./throttle { Override, Step }

// ## Tables

pub data PlainDerating is json.Json {
  earlier: Int?,
  percent: Int?,
  at_most: Int?,
  models: List<Text>?,
}

pub data Model {
  name: Text,
  margin: Int,
  base: List<Step>,
  overrides: Map<Text, Override> = Map(),
  deratings: Map<(Text, Text), PlainDerating> = Map(),  // those that cover it, by site and name
}

fn Model.is_derated_at(self, site: Str) -> Bool { @deratings.any((key, _) => key.0 == site) }

pub fn Model.has_table_at(self, site: Str) -> Bool { @overrides.has(site) or @is_derated_at(site) }

pub fn Model.steps_at(self, site: Str) -> List<Step> {
  var earlier = 0, percent = 100, at_most = 1_000_000
  for (at, _), each in @deratings {
    if at != site { continue }
    earlier = max(earlier, each.earlier else 0)
    percent = min(percent, each.percent else 100)
    at_most = min(at_most, each.at_most else 1_000_000)
  }

  @merged_at(site).map(step => Step {
    name: step.name,
    trip: step.trip - earlier,
    release: step.release - earlier,
    ceiling: min(max(step.ceiling * percent / 100, 1), at_most),
  })
}

fn Model.merged_at(self, site: Str) -> List<Step> {
  var steps = copy @base
  for edit step in steps {
    change = @overrides.get(site)?.get(step.name) else continue
    if change.trip is some(trip) { step.trip = trip }
    if change.release is some(release) { step.release = release }
    if change.ceiling is some(ceiling) { step.ceiling = ceiling }
  }

  steps
}

pub fn Model.is_sound_at(self, site: Str) -> Bool {
  steps = @merged_at(site)
  trips = steps.map(step => step.trip)
  trips.is_sorted()
    and Set.of(trips).size == trips.size
    and steps.map(step => -step.ceiling).is_sorted()
    and steps.all(step => step.release + @margin <= step.trip)
    and (@overrides.get(site) else Map()).all((name, _) => steps.any(step => step.name == name))
}

// ## What each person finds

pub data PlainStep is json.Json {
  table_id: Text,
  site: Text?,
  margin: Int,
  name: Text,
  trip: Int,
  release: Int,
  ceiling: Int,
  overridden: Bool,
  derated: Bool,
}

pub data PlainTable is json.Json {
  model: Text,
  site: Text?,
  margin: Int,
  steps: List<Step>,
  derated: Bool,
}

pub fn PlainTable.id(self) -> Text {
  if @site is some(site) { "{@model}@{site}" } else { @model }
}

// Every table that someone who manages these sites may see, with its steps as a search has them.
pub fn visible_tables(models: [Model], managed: Set<Text>) -> List<(PlainTable, List<PlainStep>)> {
  var found = List<(PlainTable, List<PlainStep>)>()
  for model in models {
    var places: List<Text?> = [none]
    for site in managed {
      if model.has_table_at(site) { places.push(site) }
    }

    for site in places {
      steps = model.steps_at(site else "no site")
      derated = model.is_derated_at(site else "no site")
      shown = PlainTable { model: model.name, site, margin: model.margin, steps, derated }
      found.push(
        (
          shown,
          steps.map(step => PlainStep {
            table_id: shown.id(),
            site,
            margin: model.margin,
            name: step.name,
            trip: step.trip,
            release: step.release,
            ceiling: step.ceiling,
            overridden: model.overrides.get(site else "no site")?.get(step.name) is not none,
            derated,
          }),
        )
      )
    }
  }

  found
}

pub type Condition =
  | anything
  | changed
  | derated
  | at_lima
  | not_at_oslo
  | trip_from(Int)
  | release_below(Int)
  | ceiling_is(Int)

pub fn Condition.filter(self) -> Text {
  match self {
    :anything => "true"
    :changed => "overridden"
    :derated => "derated"
    :at_lima => "site = 'lima'"
    :not_at_oslo => "site != 'oslo'"
    :trip_from(trip) => "trip >= {trip}"
    :release_below(release) => "release < {release}"
    :ceiling_is(ceiling) => "ceiling = {ceiling}"
  }
}

pub fn Condition.holds_of(self, step: PlainStep) -> Bool {
  match self {
    :anything => true
    :changed => step.overridden
    :derated => step.derated
    :at_lima => step.site == "lima"
    :not_at_oslo => step.site != "oslo"
    :trip_from(trip) => step.trip >= trip
    :release_below(release) => step.release < release
    :ceiling_is(ceiling) => step.ceiling == ceiling
  }
}
