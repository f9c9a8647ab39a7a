// Works out what has to change in a sandbox before a run, and which sandbox is cheapest to change.
import json { Json }
import ./config { Region, RegionName }

// A region in a sandbox, and the command that loaded it.
pub data Loaded is Json { name: RegionName, load: Text }

// A copy is out of date once its region's command has changed.
pub fn Loaded.is_copy_of(self, region: Region) -> Bool {
  @name == region.name and @load == region.load
}

// The removals come first, since an outdated copy has the same folder as its replacement.
pub data Plan { remove: List<Loaded>, load: List<Region> }

pub fn Plan.of(held: [Loaded], wanted: [Region]) -> Plan {
  // Following the plan leaves every region that's wanted, and no other.
  claim every region in wanted {
    result.load.has(region)
      or any loaded in held { loaded.is_copy_of(region) and not result.remove.has(loaded) }
  }

  claim every loaded in held {
    result.remove.has(loaded) or any region in wanted { loaded.is_copy_of(region) }
  }

  // No time is wasted on a region that's already there, or that nobody asked for.
  claim every region in result.load {
    wanted.has(region) and every loaded in held { not loaded.is_copy_of(region) }
  }

  claim every loaded in result.remove {
    held.has(loaded) and every region in wanted { not loaded.is_copy_of(region) }
  }

  Plan {
    remove: held.filter(loaded => not wanted.any(region => loaded.is_copy_of(region))),
    load: wanted.filter(region => not held.any(loaded => loaded.is_copy_of(region))),
  }
}

// A region that's no longer declared has no declared cost.
fn removal_seconds(loaded: Loaded, declared: [Region]) -> u32 {
  declared.first_where(region => region.name == loaded.name)?.remove_seconds else 0
}

pub fn loading_seconds(regions: [Region]) -> Int { regions.sum(region => Int(region.load_seconds)) }

pub fn Plan.seconds(self, declared: [Region]) -> Int {
  claim result
    == @load.sum(region => Int(region.load_seconds))
      + @remove.sum(loaded => Int(removal_seconds(loaded, declared)))

  loading_seconds(@load) + @remove.sum(loaded => Int(removal_seconds(loaded, declared)))
}

// A sandbox that nobody is using, and what it would take to prepare it.
pub data Offer { number: Int, seconds: Int, removals: Size, needs_verifying: Bool }

// Of equally cheap sandboxes, it prefers the one that loses the fewest regions, and then one that
// needs no verifying.
pub fn cheapest(offers: [Offer]) -> Offer? {
  claim (result is none) == offers.is_empty()
  claim if result is some(chosen) {
    offers.has(chosen) and every offer in offers { chosen.seconds <= offer.seconds }
  }

  offers.min_by(offer => (offer.seconds, offer.removals, offer.needs_verifying, offer.number))
}
