fn file(content: u8) -> Item { :file(mode: 0o644, size: 1, sha256: [content; 32]) }

test "each difference is listed under its kind" {
  expected = Manifest { items: Map.of_pairs([("a", file(1)), ("b", file(2)), ("c", file(3))]) }
  found = Manifest { items: Map.of_pairs([("d", file(3)), ("b", file(9)), ("a", file(1))]) }
  expect compare(expected, found) == Differences { added: ["d"], changed: ["b"], missing: ["c"] }
}

test "strays alone need no reload" {
  expect not Differences { added: ["a"] }.needs_reload()
  expect Differences { changed: ["a"] }.needs_reload()
  expect Differences { missing: ["a"] }.needs_reload()
}

test "manifests have no differences either way exactly when they're equal" (
  a: Manifest,
  b: Manifest,
) {
  expect compare(a, a) == Differences {}
  expect (compare(a, b) == Differences {} and compare(b, a) == Differences {}) == (a == b)
}
