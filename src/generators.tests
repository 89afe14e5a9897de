// Draws the tables, overrides, deratings and conditions for the random runs.
import random { Rng }
import ./plain_model { Condition, Model, PlainDerating }
import ./throttle { Change, Override, Step }

// Neighbors' ranges overlap a little, so that ties and near misses are common.
pub fn random_steps(edit rng: Rng) -> List<Step> {
  var steps = List<Step>()
  for at in 0..4 {
    if rng.below(6) == 0 { continue }
    (trip, release) = (700 + 3 * at + rng.below(4), 696 + 3 * at + rng.below(4))
    steps.push(Step { name: "s{at}", trip, release, ceiling: 2000 - 2 * at + rng.below(4) })
  }

  steps
}

pub fn random_override(edit rng: Rng) -> Override {
  var override: Override = Map()
  for step in random_steps(edit rng) {
    if rng.below(2) == 0 { continue }
    override[step.name] = Change {
      trip: if rng.below(2) == 0 { step.trip } else { none },
      release: if rng.below(2) == 0 { step.release } else { none },
      ceiling: if rng.below(2) == 0 { step.ceiling } else { none },
    }
  }

  override
}

// Moves all the steps together, which always fits, but often leaves one that needs its neighbor.
pub fn shifted_override(edit rng: Rng, base: [Step]) -> Override {
  (later, faster) = (rng.below(9) - 4, rng.below(9) - 4)
  Map.of(base, step => {
    (
      step.name,
      Change {
        trip: step.trip + later,
        release: step.release + later,
        ceiling: step.ceiling + faster,
      },
    )
  })
}

// Most change values so little that filters still match some.
pub fn random_derating(edit rng: Rng, models: [Model]) -> PlainDerating {
  PlainDerating {
    earlier: if rng.below(2) == 0 { 1 + rng.below(5) } else { none },
    percent: if rng.below(4) == 0 { 97 + rng.below(3) } else { none },
    at_most: if rng.below(2) == 0 { 1950 + 10 * rng.below(7) } else { none },
    models: if rng.below(2) == 0 { [models[rng.below(models.size)].name] } else { none },
  }
}

pub fn random_condition(edit rng: Rng) -> Condition {
  match rng.below(8) {
    0 => :anything
    1 => :changed
    2 => :at_lima
    3 => :not_at_oslo
    4 => :trip_from(700 + rng.below(13))
    5 => :release_below(696 + rng.below(13))
    6 => :derated
    else => :ceiling_is(1994 + rng.below(10))
  }
}
