// Chooses which of a suite's samples starts next.
import ./config { Region }
import ./plan { Loaded, Plan }

// A sample that's waiting. `at` is its position in the suite's file.
pub data Waiting { at: Size, wanted: List<Region> }

// A sample, and what it would cost in one of the free sandboxes.
pub data Choice { at: Size, saved_seconds: Int, preparation_seconds: Int }

spec fn Choice.is_of(self, sample: Waiting, held: [Loaded], declared: [Region]) -> Bool {
  cost = plan.declared_cost(held, sample.wanted, declared)
  @at == sample.at
    and @preparation_seconds == cost
    and @saved_seconds == plan.declared_cost([], sample.wanted, declared) - cost
}

// Whether `sample` would do no better than this in a sandbox that has `held`.
spec fn Choice.is_unbeaten_by(self, sample: Waiting, held: [Loaded], declared: [Region]) -> Bool {
  cost = plan.declared_cost(held, sample.wanted, declared)
  saved = plan.declared_cost([], sample.wanted, declared) - cost
  if saved != @saved_seconds { return saved < @saved_seconds }
  if cost != @preparation_seconds { return cost > @preparation_seconds }
  sample.at >= @at
}

// `free` has the regions of each sandbox that's free.
pub fn next(waiting: [Waiting], free: [List<Loaded>], declared: [Region]) -> Choice? {
  // No sandbox stands idle while a sample waits, even if it would save nothing.
  claim (result is none) == (waiting.is_empty() or free.is_empty())

  claim if result is some(chosen) {
    any sample in waiting {
      any held in free { chosen.is_of(sample, held, declared) }
    }
  }

  claim if result is some(chosen) {
    every sample in waiting {
      every held in free { chosen.is_unbeaten_by(sample, held, declared) }
    }
  }

  choices = waiting.flat_map(sample => free.map(held => Choice.of(sample, held, declared)))
  choices.min_by(choice => (-choice.saved_seconds, choice.preparation_seconds, choice.at))
}

fn Choice.of(sample: Waiting, held: [Loaded], declared: [Region]) -> Choice {
  claim result.is_of(sample, held, declared)

  proof plan.plan_has_declared_cost(held, sample.wanted, declared)
  preparation_seconds = Plan.of(held, sample.wanted).seconds(declared)
  saved_seconds = plan.loading_seconds(sample.wanted) - preparation_seconds
  Choice { at: sample.at, saved_seconds, preparation_seconds }
}
