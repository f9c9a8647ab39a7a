const declared: List<Region> = [
  Region { name: "alps", load: "fetch", load_seconds: 90, remove_seconds: 30 },
  Region { name: "oslo", load: "fetch", load_seconds: 20 },
  Region { name: "rome", load: "fetch", load_seconds: 40 },
]

fn regions(names: Str) -> List<Region> { declared.filter(region => names.contains(region.name)) }

// Each sample and each sandbox is given by the names of its regions.
fn choose(samples: [Str], sandboxes: [Str]) -> Choice? {
  waiting = List.filled_by(samples.size, at => Waiting { at, wanted: regions(samples[at]) })
  free = sandboxes.map(names => {
    regions(names).map(region => Loaded { name: region.name, load: region.load })
  })

  next(waiting, free, declared)
}

test "the sample that saves most goes first, even if another costs less" {
  expect choose(["oslo", "alps rome"], ["alps oslo"])
    == Choice { at: 1, saved_seconds: 90, preparation_seconds: 40 }
}

test "each sample is judged in its own cheapest sandbox" {
  expect choose(["oslo", "rome", "alps"], ["oslo", "rome"])?.at == 1
}

test "ties go to the lower cost, and then to the earlier sample" {
  expect choose(["alps", "oslo", "rome", "oslo"], [""])?.at == 1
}

test "a sample starts even if it would have been cheaper from scratch" {
  expect choose(["rome"], ["alps"]) == Choice { at: 0, saved_seconds: -30, preparation_seconds: 70 }
}

test "nothing starts without a sample and a free sandbox" {
  expect choose([], ["alps"]) is none and choose(["alps"], []) is none
}
