// What a region's folder holds, and how that differs from what it should hold.
import bytes { Bytes }

pub type NodeKind = pipe | socket | char_device | block_device

// Times and owners are left out, since reading or restoring a file would change some of them.
pub type Item =
  | folder(mode: Int)
  | sole_file(mode: Int, size: Int, sha256: [u8; 32])  // a regular file that has one name
  | file(mode: Int, size: Int, sha256: [u8; 32])  // one with several, or any in an older manifest
  | link(target: List<u8>)
  | node(kind: NodeKind, mode: Int)
  | special  // a node in an older manifest, or a kind that the system doesn't name
  | unread   // it couldn't be read, or was plainly different without reading it

// Whether what's found passes for this item, as it was loaded.
fn Item.accepts(self, found: Item) -> Bool {
  // What's untouched passes. A file that had one name doesn't pass with more, nor a node with
  // another kind or mode.
  claim if found == self { result }
  claim if self is not :file(..) | :special { result == (found == self) }

  // Any other file is judged by its mode and contents alone.
  claim if self is :file(mode, size, sha256) {
    result == (found == self or found == :sole_file(mode, size, sha256))
  }

  claim if self is :special { result == (found is :special | :node(..)) }

  match found {
    :sole_file(mode, size, sha256) => self == found or self == :file(mode, size, sha256)
    :node(..) => self == found or self is :special
    else => self == found
  }
}

// The keys are paths from the top of the sandbox, such as alps and alps/tiles/1.
pub data Manifest { items: Map<Text, Item> = Map() }

pub Manifest is Bytes { is_saved = true }

pub data Differences { added: List<Text> = [], changed: List<Text> = [], missing: List<Text> = [] }

pub fn compare(expected: Manifest, found: Manifest) -> Differences {
  // Nothing that was loaded can be lost or altered unnoticed, and nothing else is called damage.
  claim every path: Text {
    result.missing.has(path) == (expected.items.has(path) and not found.items.has(path))
  }

  claim every path: Text {
    result.changed.has(path)
      == (expected.items.has(path)
        and found.items.has(path)
        and not expected.items[path].accepts(found.items[path]))
  }

  // What's removed as a stray is everything that wasn't loaded, and never a part of the region.
  claim every path: Text {
    result.added.has(path) == (found.items.has(path) and not expected.items.has(path))
  }

  var added = List<Text>(), changed = List<Text>(), missing = List<Text>()
  for path, item in expected.items {
    match found.items.get(path) {
      none => missing.push(path)
      some(actual) => if not item.accepts(actual) { changed.push(path) }
    }
  }

  for path, _ in found.items {
    if not expected.items.has(path) { added.push(path) }
  }

  Differences { added, changed, missing }
}

// Leaves out the files that were kept, and those of `folders` that are new.
pub fn Differences.excusing(take self, kept: Set<Text>, folders: Set<Text>) -> Differences {
  claim every path: Text {
    result.added.has(path) == (@added.has(path) and not kept.has(path) and not folders.has(path))
  }

  // Keeping a file excuses no loss, and no change to the folders around it.
  claim result.missing == @missing
  claim every path: Text {
    result.changed.has(path) == (@changed.has(path) and not kept.has(path))
  }

  claim if kept.is_empty() and folders.is_empty() { result == self }

  Differences {
    added: @added.filter(path => not kept.has(path) and not folders.has(path)),
    changed: @changed.filter(path => not kept.has(path)),
    missing: @missing,
  }
}

// Strays can just be removed, but only the region's command can bring back what it loaded.
pub fn Differences.needs_reload(self) -> Bool { not (@changed.is_empty() and @missing.is_empty()) }

pub Differences is Shown {
  fn text(self) -> LogLine {
    "{@added.size} added, {@changed.size} changed, {@missing.size} missing"
  }
}

pub fn Differences.is_empty(self) -> Bool { @added.is_empty() and not @needs_reload() }
