// Compares a whole sandbox with its manifests.
import bytes
import file_details
import io
import ./contents
import ./erasing
import ./layout { Layout }
import ./manifest { Differences, Manifest }
import ./plan { Loaded }

pub data Damage {
  differences: Differences = Differences {},  // those that count as a mess
  spoiled: List<Text> = [],  // the regions that have to be loaded again
  strays: List<Text> = [],  // what has to be removed from the other regions, or from beside them
}

const sandbox_mode = 0o755

// Whether a region still has its manifest, and all that was loaded is as it was.
spec fn is_whole(checked: Differences?) -> Bool {
  checked is some(found) and found.changed.is_empty() and found.missing.is_empty()
}

// A sample may even have removed or replaced the sandbox's own folder, so that's put back first, in
// `parent`. The files in `kept` aren't a mess, but are strays or spoil their regions like any
// others.
pub fn inspect(
  layout: Layout,
  parent: io.Folder,
  number: Int,
  regions: [Loaded],
  kept: Set<Text> = Set(),
) -> Damage {
  // Every region is checked, and so is what's beside them.
  claim if succeeds {
    every loaded in regions {
      check_region(layout: layout, number: number, name: loaded.name) returned _
    }
  }

  claim if succeeds {
    last unlisted(regions: regions) returned names
      and every name in names { result.strays.has(name) }
  }

  // A region is spoiled exactly if it isn't whole. What was added to a whole one is a stray.
  claim if succeeds {
    every check_region(_, _, _, name) returned checked {
      is_whole(checked) or result.spoiled.has(name)
    }
  }

  claim if succeeds {
    every spoiled in result.spoiled {
      any check_region(_, _, _, name) returned checked { name == spoiled and not is_whole(checked) }
    }
  }

  claim if succeeds {
    every check_region(_, _, _, _) returned checked {
      if is_whole(checked) and checked is some(found) {
        every path in found.added { result.strays.has(path) }
      }
    }
  }

  // Nothing is a stray unless it's beside the regions, or was added to one.
  claim if succeeds {
    every path in result.strays {
      (any unlisted(_, _) returned names { names.has(path) })
        or any check_region(_, _, _, _) returned some(found) { found.added.has(path) }
    }
  }

  // If nothing was kept, nothing is excused.
  claim if succeeds {
    last Differences.excusing(_, kept, _) returned result.differences
  }

  claim if succeeds and kept.is_empty() {
    last Differences.excusing(all, _, _) returned _ and result.differences == all
  }

  var damage = Damage {}
  if restore_folder(parent, "{number}") { damage.differences.changed.push(".") }

  sandbox = parent.subfolder("{number}")
  damage.add(Differences { added: unlisted(sandbox, regions) })
  for loaded in regions {
    found = check_region(layout, number, sandbox, loaded.name) else {
      damage.spoiled.push(loaded.name)
      continue
    }

    if found.needs_reload() { damage.spoiled.push(loaded.name) }
    damage.add(found)
  }

  damage.differences = damage.differences.excusing(kept, folders_with_only(sandbox, kept))
  damage
}

// Returns the folders that hold some of these files and nothing else, at any depth.
fn folders_with_only(sandbox: io.Folder, files: Set<Text>) -> Set<Text> {
  claim if files.is_empty() { succeeds and result.is_empty() }

  var above = Set<Text>()
  for file in files {
    for at, byte in file.bytes {
      if byte == '/' { above.add(file[..at]) }
    }
  }

  // In this order, a folder comes after those that are in it.
  var found = Set<Text>()
  for folder in above.keys().sorted().reversed() {
    names = sandbox.list_names(folder) catch io.Error { reason: :denied, .. } { continue }
    paths = names.map(name => "{folder}/{name}")
    if paths.all(path => files.has(path) or found.has(path)) { found.add(folder) }
  }

  found
}

// Returns how a region differs from its manifest, or none if it has no manifest.
fn check_region(layout: Layout, number: Int, sandbox: io.Folder, name: Str) -> Differences? {
  claim if succeeds and result is none {
    read_manifest(layout.manifest(number, name)) returned none
  }

  claim if succeeds and result is some(differences) {
    last read_manifest(layout.manifest(number, name)) returned some(expected)
      and any contents.examine(folder, examined, _) returned found {
        identical(folder, sandbox)
          and examined == name
          and differences == manifest.compare(expected, found)
      }
  }

  expected = try read_manifest(layout.manifest(number, name))
  manifest.compare(expected, contents.examine(sandbox, name, expected))
}

fn Damage.add(edit self, found: Differences) {
  if not found.needs_reload() { @strays.extend(found.added) }
  @differences.added.extend(found.added)
  @differences.changed.extend(found.changed)
  @differences.missing.extend(found.missing)
}

// Returns the names at the top of a sandbox that aren't among its regions.
pub fn unlisted(sandbox: io.Folder, regions: [Loaded]) -> List<Text> {
  claim if succeeds {
    last io.Folder.list_names returned names and every name: Text {
      result.has(name) == (names.has(name) and every loaded in regions { loaded.name != name })
    }
  }

  sandbox.list_names().filter(name => not regions.any(loaded => loaded.name == name))
}

// A quick look at an idle sandbox, which notices that someone has cleared it out by hand, or has
// mounted something in its place.
pub fn has_just_these(layout: Layout, number: Int, regions: [Loaded]) -> Bool {
  names = {
    parent = io.Folder.open_to_read(layout.sandboxes())
    erasing.fail_if_mounted(parent, "{number}")
    parent.list_names("{number}")
  } catch e {
    return e.reason is :missing and regions.is_empty()
  }

  Set.of(names) == Set.of(regions.map(loaded => Text(loaded.name)))
}

// Makes `name` a folder with a sandbox's mode, and returns whether that took any change.
pub fn restore_folder(parent: io.Folder, name: Str) -> Bool {
  erasing.fail_if_mounted(parent, name)
  found = file_details.metadata_in(parent, name)
  is_folder = found?.kind == :folder
  if is_folder and found?.mode == sandbox_mode { return false }

  // Trying to remove it fails for a mount that can't be opened, before its mode is changed.
  if not is_folder or parent.remove_folder_if_empty(name) {
    parent.remove(name)
    parent.make_folders(name)
  }

  file_details.set_metadata(parent, name, mode: sandbox_mode)
  true
}

// Returns none if the manifest is lost or damaged, so that nothing vouches for its region.
fn read_manifest(file: Path) -> Manifest? {
  saved = io.read(file) catch io.Error { reason: :missing, .. } { return none }
  bytes.try_decode<Manifest>(saved)
}
