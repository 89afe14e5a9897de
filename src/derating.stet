// Deratings, which throttle a site's machines earlier or harder than their merged table does.
// Nothing here reads or saves anything.
must not panic

import json { Json }
import sql { Row }
import ./names { Name }
import ./throttle { Margin, Megahertz, Step, Table }

pub type Earlier = Int where 1 <= it <= 1_000
pub type Percent = Int where 1 <= it <= 99

// What one derating does to each table that it covers.
pub data Derating is Row {
  earlier: Earlier? = none,    // is taken off every trip and release
  percent: Percent? = none,    // is the share of every ceiling that's left
  at_most: Megahertz? = none,  // caps every ceiling, after `percent`
}

// This goes lower than any temperature that can be filed.
pub type DeratedTenths = Int where -3_731 <= it <= 100_000

pub data DeratedStep is Json {
  name: Name,
  trip: DeratedTenths,
  release: DeratedTenths,
  ceiling: Megahertz,
}

// A table after its deratings, if it has any. It isn't a Table, so it can't be saved, have an
// override checked against it or be derated again.
pub type DeratedTable { pub readonly margin: Margin, pub readonly steps: List<DeratedStep> }
  claim keeps_rules(@margin, @steps)
  claim not @steps.is_empty()

// These are the rules of `throttle.keeps_rules`.
pub spec fn keeps_rules(margin: Int, steps: [DeratedStep]) -> Bool {
  (every step in steps { step.release <= step.trip - margin }) and every hotter in 0..steps.size {
    every cooler in 0..hotter {
      steps[cooler].trip < steps[hotter].trip and steps[cooler].ceiling >= steps[hotter].ceiling
    }
  }
}

// Several deratings don't add up. The strictest of each number applies, once.
pub fn derate(merged: Table, deratings: [Derating]) -> DeratedTable {
  claim result.margin == merged.margin and are_derated(result.steps, merged.steps, deratings)

  // It raises nothing.
  claim every at, step in merged.steps {
    result.steps[at].trip <= step.trip
      and result.steps[at].release <= step.release
      and result.steps[at].ceiling <= step.ceiling
  }

  // With no deratings, it changes nothing.
  claim if deratings.is_empty() {
    every at, step in merged.steps {
      result.steps[at].trip == step.trip
        and result.steps[at].release == step.release
        and result.steps[at].ceiling == step.ceiling
    }
  }

  strictest = Derating {
    earlier: deratings.filter_map(each => each.earlier).max(),
    percent: deratings.filter_map(each => each.percent).min(),
    at_most: deratings.filter_map(each => each.at_most).min(),
  }

  DeratedTable { margin: merged.margin, steps: merged.steps.map(step => strictest.apply(step)) }
}

fn Derating.apply(self, step: Step) -> DeratedStep {
  earlier = @earlier else 0
  cut = if @percent is some(percent) { max(step.ceiling * percent / 100, 1) } else { step.ceiling }
  DeratedStep {
    name: step.name,
    trip: step.trip - earlier,
    release: step.release - earlier,
    ceiling: if @at_most is some(cap) { min(cut, cap) } else { cut },
  }
}

// The harm that a derating mustn't do. Take the step that would be in force at some temperature.
// It's still tripped there, and neither it nor a hotter one allows a higher clock than it did.
pub proof fn derated_is_never_faster(
  merged: Table,
  deratings: [Derating],
  temperature: Int,
  at: Size,
) {
  require throttle.is_in_force(merged, at, temperature)

  claim derate(merged, deratings).steps[at].trip <= temperature
  claim every step in derate(merged, deratings).steps[at..] {
    step.ceiling <= merged.steps[at].ceiling
  }
}

// What follows says what `derate` has to do, and shares no code with it.

// Whether `steps` are those of `merged`, in order, each with its derated values.
pub spec fn are_derated(steps: [DeratedStep], merged: [Step], deratings: [Derating]) -> Bool {
  steps.size == merged.size and every at, step in merged {
    steps[at].name == step.name
      and is_derated_temperature(steps[at].trip, step.trip, deratings)
      and is_derated_temperature(steps[at].release, step.release, deratings)
      and is_derated_ceiling(steps[at].ceiling, step.ceiling, deratings)
  }
}

// Whether it's as low as each derating asks, and no lower than one of them does.
pub spec fn is_derated_temperature(derated: Int, filed: Int, deratings: [Derating]) -> Bool {
  derated <= filed
    and (every each in deratings { derated <= filed - (each.earlier else 0) })
    and (derated == filed or any each in deratings { derated == filed - (each.earlier else 0) })
}

pub spec fn is_derated_ceiling(derated: Int, filed: Int, deratings: [Derating]) -> Bool {
  derated <= filed
    and (every each in deratings { derated <= ceiling_under(each, filed) })
    and (derated == filed or any each in deratings { derated == ceiling_under(each, filed) })
}

pub spec fn ceiling_under(one: Derating, filed: Int) -> Int {
  min(max(filed * (one.percent else 100) / 100, 1), one.at_most else filed)
}
