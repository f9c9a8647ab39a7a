// Works out what has to change in a sandbox before a run, and which sandbox is cheapest to change.
import json { Json }
import ./config { Region, RegionName }

// A region in a sandbox, and the command that loaded it.
pub data Loaded is Json { name: RegionName, load: Text }

// A copy is out of date once its region's command has changed.
pub fn Loaded.is_copy_of(self, region: Region) -> Bool {
  @name == region.name and @load == region.load
}

// The removals come first, since an outdated copy has the same folder as its replacement.
pub data Plan { remove: List<Loaded>, load: List<Region> }

pub fn Plan.of(held: [Loaded], wanted: [Region]) -> Plan {
  // Following the plan leaves every region that's wanted, and no other.
  claim every region in wanted {
    result.load.has(region)
      or any loaded in held { loaded.is_copy_of(region) and not result.remove.has(loaded) }
  }

  claim every loaded in held {
    result.remove.has(loaded) or any region in wanted { loaded.is_copy_of(region) }
  }

  // No time is wasted on a region that's already there, or that nobody asked for.
  claim every region in result.load {
    wanted.has(region) and every loaded in held { not loaded.is_copy_of(region) }
  }

  claim every loaded in result.remove {
    held.has(loaded) and every region in wanted { not loaded.is_copy_of(region) }
  }

  Plan {
    remove: held.filter(loaded => not wanted.any(region => loaded.is_copy_of(region))),
    load: wanted.filter(region => not held.any(loaded => loaded.is_copy_of(region))),
  }
}

// A region that's no longer declared has no declared cost.
fn removal_seconds(loaded: Loaded, declared: [Region]) -> u32 {
  claim if every region in declared { region.name != loaded.name } {
    result == 0
  } else {
    any region in declared {
      region.name == loaded.name and region.remove_seconds == result
    }
  }

  declared.first_where(region => region.name == loaded.name)?.remove_seconds else 0
}

pub fn loading_seconds(regions: [Region]) -> Int { regions.sum(region => Int(region.load_seconds)) }

pub fn Plan.seconds(self, declared: [Region]) -> Int {
  claim result
    == @load.sum(region => Int(region.load_seconds))
      + @remove.sum(loaded => Int(removal_seconds(loaded, declared)))

  loading_seconds(@load) + @remove.sum(loaded => Int(removal_seconds(loaded, declared)))
}

// The declared cost of turning what's held into what's wanted, worked out without a plan.
pub spec fn declared_cost(held: [Loaded], wanted: [Region], declared: [Region]) -> Int {
  loading = wanted.sum(region => {
    is_held = held.any(loaded => loaded.name == region.name and loaded.load == region.load)
    if is_held { 0 } else { Int(region.load_seconds) }
  })

  removing = held.sum(loaded => {
    is_wanted = wanted.any(region => loaded.name == region.name and loaded.load == region.load)
    if is_wanted { 0 } else { Int(removal_seconds(loaded, declared)) }
  })

  loading + removing
}

pub proof fn plan_has_declared_cost(held: [Loaded], wanted: [Region], declared: [Region]) {
  claim if Plan.of(held, wanted).seconds(declared) returns seconds {
    seconds == declared_cost(held, wanted, declared)
  }
}

// What it would take to prepare a sandbox that nobody is using.
pub data Offer { number: Int, seconds: Int, removals: Size, needs_verifying: Bool }

// Of equally cheap sandboxes, it prefers the one that loses the fewest regions, and then one that
// needs no verifying.
pub fn Offer.beats(self, other: Offer) -> Bool {
  (@seconds, @removals, @needs_verifying, @number)
    < (other.seconds, other.removals, other.needs_verifying, other.number)
}
