fn region(name: RegionName, load_seconds: u32, remove_seconds: u32) -> Region {
  Region { name, load: "fetch", load_seconds, remove_seconds }
}

fn loaded(name: RegionName) -> Loaded { Loaded { name, load: "fetch" } }

const alps = region("alps", 90, 7)
const oslo = region("oslo", 20, 3)
const rome = region("rome", 40, 1)

test "only what differs is loaded or removed" {
  plan = Plan.of([loaded("oslo"), loaded("alps")], [alps, rome])
  expect plan == Plan { remove: [loaded("oslo")], load: [rome] }
  expect plan.seconds([alps, oslo, rome]) == 43
}

test "a region whose command has changed is replaced" {
  outdated = Loaded { name: "alps", load: "fetch --last-year" }
  plan = Plan.of([outdated], [alps])
  expect plan == Plan { remove: [outdated], load: [alps] }
  expect plan.seconds([alps]) == 97
}

test "a region that's no longer declared is removed at no cost" {
  expect Plan.of([loaded("oslo")], []).seconds([alps]) == 0
}

test "the largest costs add up" {
  huge = [region("a", u32.max_value(), 0), region("b", u32.max_value(), 0)]
  expect Plan.of([], huge).seconds(huge) == 8_589_934_590
}

fn expect_winner(winner: Offer, loser: Offer) {
  expect winner.beats(loser) and not loser.beats(winner)
}

test "ties go to the fewest removals, then to a trusted sandbox, then to the lowest number" {
  first = Offer { number: 1, seconds: 5, removals: 0, needs_verifying: false }
  second = Offer { ..first, number: 2 }
  expect_winner(first, second)
  expect_winner(second, Offer { ..first, needs_verifying: true })
  expect_winner(Offer { ..second, needs_verifying: true }, Offer { ..first, removals: 1 })
  expect_winner(Offer { ..second, seconds: 4, removals: 9 }, first)
}
