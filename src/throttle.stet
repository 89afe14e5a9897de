// Throttling tables, and the rules that each one keeps. Nothing here reads or saves anything.
must not panic

import json { Json }
import sql { Row }
import ./names { Name }

// A temperature in tenths of a degree Celsius, from absolute zero up.
pub type Tenths = Int where -2_731 <= it <= 100_000
pub type Margin = Int where 0 <= it <= 100_000
pub type Megahertz = Int where 1 <= it <= 1_000_000

// A machine that warms to `trip` is held to `ceiling` until it has cooled to `release`.
pub data Step is Json, Row { name: Name, trip: Tenths, release: Tenths, ceiling: Megahertz }

// The steps go from coolest to hottest. Only this module can make a Table, so all keep these rules.
pub type Table { pub readonly margin: Margin, pub readonly steps: List<Step> }
  claim keeps_rules(@margin, @steps)
  claim has_unique_names(@steps)
  // With no steps, a machine would never be throttled.
  claim not @steps.is_empty()

pub spec fn keeps_rules(margin: Int, steps: [Step]) -> Bool {
  (every step in steps { step.release <= step.trip - margin }) and every hotter in 0..steps.size {
    every cooler in 0..hotter {
      steps[cooler].trip < steps[hotter].trip and steps[cooler].ceiling >= steps[hotter].ceiling
    }
  }
}

pub spec fn has_unique_names(steps: [Step]) -> Bool {
  every later in 0..steps.size {
    every earlier in 0..later { steps[earlier].name != steps[later].name }
  }
}

pub type Problem =
  | repeated_step
  | unknown_step
  | release_too_close
  | trip_out_of_order
  | ceiling_rises

// Why a table was refused. If two steps disagree, `neighbor` is the other one.
pub data Fault { problem: Problem, step: Name, neighbor: Name? = none }

pub fn Table.new(margin: Margin, take steps: List<Step>) -> Table {
  proved require not steps.is_empty()
  claim succeeds == (has_unique_names(old steps) and keeps_rules(margin, old steps))
  claim if succeeds { result.margin == margin and result.steps == old steps }

  for at, step in steps {
    if steps[..at].any(earlier => earlier.name == step.name) {
      fail Fault { problem: :repeated_step, step: step.name }
    }
  }

  match first_breach(margin, steps) {
    none => Table { margin, steps }
    some(:release(at)) => fail Fault { problem: :release_too_close, step: steps[at].name }
    some(:trip(at)) => fail clash(:trip_out_of_order, steps[at], steps[at - 1])
    some(:ceiling(at)) => fail clash(:ceiling_rises, steps[at], steps[at - 1])
  }
}

fn clash(problem: Problem, step: Step, neighbor: Step) -> Fault {
  Fault { problem, step: step.name, neighbor: neighbor.name }
}

// A value that breaks a rule, and its step's position. A trip or a ceiling is at odds with that of
// the step before.
type Breach = release(Size) | trip(Size) | ceiling(Size)

fn first_breach(margin: Margin, steps: [Step]) -> Breach? {
  claim (result is none) == keeps_rules(margin, steps)
  claim match result {
    none => true
    some(:release(at)) => at < steps.size and steps[at].release > steps[at].trip - margin
    some(:trip(at)) => 0 < at < steps.size and steps[at].trip <= steps[at - 1].trip
    some(:ceiling(at)) => 0 < at < steps.size and steps[at].ceiling > steps[at - 1].ceiling
  }

  for at, step in steps {
    // The rules are about any two steps, but it's enough to compare each with the one before.
    invariant keeps_rules(margin, steps[..at])

    if step.trip - step.release < margin { return :release(at) }
    if at > 0 and step.trip <= steps[at - 1].trip { return :trip(at) }
    if at > 0 and step.ceiling > steps[at - 1].ceiling { return :ceiling(at) }
  }

  none
}

// The harm that the rules are there to prevent. Take any two temperatures. If the cooler one has
// tripped a step, then the step that's in force at the hotter one allows no higher a clock.
pub proof fn hotter_is_never_faster(
  throttling: Table,
  cool: Int,
  hot: Int,
  at_cool: Size,
  at_hot: Size,
) {
  require cool <= hot
  require is_in_force(throttling, at_cool, cool) and is_in_force(throttling, at_hot, hot)

  claim throttling.steps[at_hot].ceiling <= throttling.steps[at_cool].ceiling
}

// Whether the step at `at` has the highest trip of those that `temperature` has reached.
pub spec fn is_in_force(throttling: Table, at: Size, temperature: Int) -> Bool {
  steps = throttling.steps
  at < steps.size
    and steps[at].trip <= temperature
    and every step in steps { step.trip <= steps[at].trip or step.trip > temperature }
}

// ## Overrides

// What a site changes in one step. A value that's none stays as the base table has it.
pub data Change is Json, Row {
  trip: Tenths? = none,
  release: Tenths? = none,
  ceiling: Megahertz? = none,
}

// A site's changes to one table, by the names of their steps.
pub type Override = Map<Name, Change>

// Returns a site's table before any deratings. Fails with a Fault about a step that the override
// names.
pub fn merge(base: Table, override: Override) -> Table {
  // It's refused only if it has to be.
  claim succeeds == fits(base, override)
  claim if succeeds {
    result.margin == base.margin and result.steps == overlaid(base, override)
  }

  // It changes only the steps that it names, and adds, drops and reorders none.
  claim if succeeds {
    result.steps.size == base.steps.size and every at, step in base.steps {
      result.steps[at].name == step.name and (override.has(step.name) or result.steps[at] == step)
    }
  }

  claim if fails Fault(fault) {
    override.has(fault.step) and is_true_of(fault, base, override)
  }

  for name, _ in override {
    if not base.steps.any(step => step.name == name) {
      fail Fault { problem: :unknown_step, step: name }
    }
  }

  steps = base.steps.map(step => step.changed_by(override.get(step.name) else Change {}))

  // The base table keeps the rules, so if two steps disagree, at least one of them was changed.
  match first_breach(base.margin, steps) {
    none => Table { margin: base.margin, steps }
    some(:release(at)) => fail Fault { problem: :release_too_close, step: steps[at].name }
    some(:trip(at)) => {
      (culprit, other) = if steps[at].trip < base.steps[at].trip {
        (at, at - 1)
      } else {
        (at - 1, at)
      }

      fail clash(:trip_out_of_order, steps[culprit], steps[other])
    }
    some(:ceiling(at)) => {
      (culprit, other) = if steps[at].ceiling > base.steps[at].ceiling {
        (at, at - 1)
      } else {
        (at - 1, at)
      }

      fail clash(:ceiling_rises, steps[culprit], steps[other])
    }
  }
}

fn Step.changed_by(self, change: Change) -> Step {
  Step {
    name: @name,
    trip: change.trip else @trip,
    release: change.release else @release,
    ceiling: change.ceiling else @ceiling,
  }
}

pub data Misfit { site: Name, fault: Fault }

// Returns the sites whose overrides don't fit a new base table.
pub fn misfits(base: Table, by_site: Map<Name, Override>) -> List<Misfit> {
  claim result.is_empty() == every _, override in by_site { fits(base, override) }

  // Whether a site is listed, and why, goes by its own override. So one that's shown says nothing
  // of another site.
  claim every site, override in by_site {
    fits(base, override) or any misfit in result { misfit.site == site }
  }

  claim every misfit in result {
    by_site.get(misfit.site) is some(override)
      and override.has(misfit.fault.step)
      and is_true_of(misfit.fault, base, override)
  }

  var found = List<Misfit>()
  for site, override in by_site {
    _ = merge(base, override) catch fault { found.push(Misfit { site, fault }) }
  }

  found
}

// What follows says what `merge` has to do, and shares no code with it.

pub spec fn fits(base: Table, override: Override) -> Bool {
  (every name, _ in override {
    any step in base.steps { step.name == name }
  }) and keeps_rules(base.margin, overlaid(base, override))
}

pub spec fn overlaid(base: Table, override: Override) -> [Step] {
  base.steps.map(step => match override.get(step.name) {
    none => step
    some(change) => Step {
      name: step.name,
      trip: if change.trip is some(trip) { trip } else { step.trip },
      release: if change.release is some(release) { release } else { step.release },
      ceiling: if change.ceiling is some(ceiling) { ceiling } else { step.ceiling },
    }
  })
}

// Whether the steps that the fault names would really have that problem.
pub spec fn is_true_of(fault: Fault, base: Table, override: Override) -> Bool {
  steps = overlaid(base, override)
  match fault.problem {
    :repeated_step => false
    :unknown_step => every step in steps { step.name != fault.step }
    :release_too_close => any step in steps {
      step.name == fault.step and step.release > step.trip - base.margin
    }
    :trip_out_of_order => any at in 1..steps.size {
      names_both(fault, steps[at - 1], steps[at]) and steps[at].trip <= steps[at - 1].trip
    }
    :ceiling_rises => any at in 1..steps.size {
      names_both(fault, steps[at - 1], steps[at]) and steps[at].ceiling > steps[at - 1].ceiling
    }
  }
}

pub spec fn names_both(fault: Fault, one: Step, other: Step) -> Bool {
  (fault.step == one.name and fault.neighbor == some(other.name))
    or (fault.step == other.name and fault.neighbor == some(one.name))
}
