fn with_samples(samples: [Str]) -> List<Listed> { parse("\{\"samples\": [{samples.join(",")}]}") }

fn named(name: Str) -> Text { "\{\"name\": {json.quote(name)}, \"command\": [\"true\"]}" }

fn with_timeout(seconds: Str) -> Listed {
  with_samples(["\{\"name\": \"a\", \"command\": [\"true\"], \"timeout_seconds\": {seconds}}"])[0]
}

test "regions, a timeout and files to keep are optional" {
  route = `{"name": "route", "command": ["./route.sh", "oslo"], "regions": ["alps"]}`
  expect with_samples([route, named("a")]) == [
    Listed { name: "route", command: ["./route.sh", "oslo"], regions: ["alps"] },
    Listed { name: "a", command: ["true"] },
  ]
}

test "a name has 1 to 100 letters, digits, dots, dashes or underscores" {
  for name in ["a", "AZaz09.-_", "..", "-", "x".repeat(100)[..]] {
    expect with_samples([named(name)])[0].name == name
  }

  for name in ["", "a b", "a/b", "é", "a\n", "a\u{0}", "a:", "x".repeat(101)[..]] {
    expect with_samples([named(name)]) fails json.Error { path: "samples[0].name", .. }
  }
}

test "two samples can't share a name" {
  expect with_samples([named("a"), named("b"), named("a")]) fails RepeatedName { name: "a" }
  expect with_samples([named("a"), named("A")]).size == 2
}

test "an unknown field, an empty command and an empty list are refused" {
  source = each(
    `{"samples": []}`,
    `{"samples": [{"name": "a", "command": []}]}`,
    `{"samples": [{"name": "a"}]}`,
    `{"samples": [{"name": "a", "command": ["true"], "region": ["alps"]}]}`,
    `{"samples": [{"name": "a", "command": ["true"]}], "jobs": 2}`,
  )
  expect parse(source) fails json.Error { .. }
}

test "a timeout below 1 is refused" {
  expect with_timeout(each("0", "-1", "0.99", `"5"`)) fails json.Error { .. }
}

test "a sample's own timeout comes before the usual one" {
  expect with_timeout("1").limit(5s) == 1s
  expect with_timeout("60.5").limit(5s) == 60.5s
  expect with_timeout("1e30").limit(5s) == forever
  expect with_samples([named("a")])[0].limit(5s) == 5s
}

fn keeping(path: Str) -> Listed {
  with_samples(["\{\"name\": \"a\", \"command\": [\"true\"], \"keep\": [{json.quote(path)}]}"])[0]
}

test "a path to keep isn't empty, and has no slash at either end and no .. part" {
  for path in ["a", "out/map.png", "a b", "..a/b../...", "./a", "a//b", "."] {
    expect keeping(path).keep == [path]
  }

  for path in ["", "/", "/a", "a/", "..", "../a", "a/..", "a/../b", "a//../b"] {
    expect keeping(path) fails json.Error { path: "samples[0].keep[0]", .. }
  }
}
