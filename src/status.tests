import ./history { Run }
import ./plan { Loaded }
import ./record { Record, State }

fn sighting(number: Int, is_free: Bool, state: State, regions: [Str] = []) -> Sighting {
  loaded = regions.map(name => Loaded { name, load: "fetch" })
  Sighting { number, is_free, record: Record { state, regions: loaded } }
}

test "each state has its own words" {
  run = Run {
    id: "1",
    sample: "route.py",
    from_scratch_seconds: 0,
    preparation_seconds: 0,
    preparing_ms: 0s,
  }

  sightings = [
    sighting(1, true, :clean, ["oslo", "alps"]),
    sighting(2, false, :lent(run), ["alps"]),
    sighting(3, true, :lent(run), ["rome"]),
    sighting(4, false, :changing),
    sighting(5, true, :changing),
  ]
  expect format(sightings).lines() == [
    "Sandbox  State                  Regions",
    "1        free                   alps oslo",
    "2        lent to route.py       alps",
    "3        abandoned by route.py  rome",
    "4        being prepared",
    "5        abandoned",
  ]
}
