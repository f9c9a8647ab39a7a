fn with_regions(names: [Str]) -> Config {
  regions = names.map(name => "\{\"name\":{json.quote(name)},\"load\":\"true\",\"load_seconds\":5}")
  parse("\{\"sandboxes\":1,\"regions\":[{regions.join(",")}]}")
}

test "removing a region is free unless a cost is declared" {
  expect with_regions(["alps"]).regions
    == [Region { name: "alps", load: "true", load_seconds: 5, remove_seconds: 0 }]
}

test "a name that isn't one folder's is refused" {
  name = each("", ".", "..", "a/b", "../a", "a\u{0}b")
  expect with_regions([name]) fails json.Error { .. }
  expect with_regions(["a".repeat(256)]) fails json.Error { .. }
}

test "two regions can't share a name" {
  expect with_regions(["alps", "oslo", "alps"]) fails json.Error { .. }
}

test "an empty pool, a negative cost and a misspelled field are refused" {
  source = each(
    `{"sandboxes":0,"regions":[]}`,
    `{"sandboxes":1,"regions":[{"name":"a","load":"true","load_seconds":-1}]}`,
    `{"sandboxes":1,"regions":[{"name":"a","load":"true","load_seconds":1,"remove_secs":1}]}`,
  )
  expect parse(source) fails json.Error { .. }
}

test "regions are selected once each, in their declared order" {
  config = with_regions(["alps", "oslo", "rome"])
  expect config.select(["rome", "alps", "rome"]).map(region => region.name) == ["alps", "rome"]
  expect config.select(["alps", "mars"]) fails UnknownRegion { name: "mars" }
}
