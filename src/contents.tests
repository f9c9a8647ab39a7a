import system { FakeDisk, FileKind }
import ./manifest { Differences, compare }

with Fs, Disk, FileInfo, FileControl = FakeDisk.new()

fn loaded_sandbox() -> io.Folder {
  sandbox = io.Folder.open_or_create("box")
  sandbox.make_folders("alps/tiles")
  sandbox.save("alps/tiles/1", "peak")
  sandbox.save("alps/index", "one")
  file_details.make_symlink_below(sandbox, "alps/latest", "index")
  sandbox
}

fn differences_after(mess: fn(io.Folder) fails io.Error) -> Differences {
  sandbox = loaded_sandbox()
  expected = describe(sandbox, "alps")
  mess(sandbox)
  compare(expected, examine(sandbox, "alps", expected))
}

test "writing the same bytes again isn't damage" {
  expect differences_after(box => box.save("alps/index", "one")) == Differences {}
}

test "a change is seen even if the size and the time are as they were" {
  found = differences_after(box => {
    before = box.stat("alps/index") else panic("it was loaded")
    box.open_to_write("alps/index").write_at(0, "two")
    file_details.set_metadata(box, "alps/index", modified: before.modified)
  })

  expect found == Differences { changed: ["alps/index"] }
}

test "a changed mode is damage, even one that forbids reading" {
  path = each("alps", "alps/tiles", "alps/index")
  mode = each(0o000, 0o100, 0o400, 0o777)
  found = differences_after(box => file_details.set_metadata(box, path, mode: mode))
  expect found.changed.has(path) and found.added.is_empty()
}

test "a link that leads somewhere else is damage" {
  found = differences_after(box => {
    box.remove("alps/latest")
    file_details.make_symlink_below(box, "alps/latest", "tiles/1")
  })

  expect found == Differences { changed: ["alps/latest"] }
}

test "a link to the moved folder doesn't pass for the folder" {
  found = differences_after(box => {
    box.rename("alps", "moved")
    file_details.make_symlink_below(box, "alps", "moved")
  })

  expect found.changed == ["alps"] and found.missing.size == 4
}

test "a stray folder is listed once, whatever is in it" {
  found = differences_after(box => {
    box.make_folders("alps/cache/deep")
    box.remove("alps/tiles/1")
  })

  expect found == Differences { added: ["alps/cache"], missing: ["alps/tiles/1"] }
}

test "a region that can't be read gets no manifest" {
  sandbox = loaded_sandbox()
  file_details.set_metadata(sandbox, "alps/index", mode: 0)
  expect describe(sandbox, "alps") fails io.Error { reason: :denied, .. }
}

test "a region whose folder is gone gets no manifest" {
  expect describe(loaded_sandbox(), "oslo") fails io.Error { reason: :missing, .. }
}

table Loot | path: Str {
  index    | "alps/index"
  tile     | "alps/tiles/1"
}

// Where a file's other name goes.
table Hideout       | folder: Str {
  outside           | "home"
  beside_the_region | "box"
  in_the_region     | "box/alps"
}

type Trick =
  | link(Loot, Hideout)
  | swap_in(Loot)  // Puts a link to an outside copy in its place.
  | rewrite(Loot)  // Puts a copy in its place.
  | unlink_last

// Plays tricks that leave every file's bytes and mode alone, and adds to `aliases` what they name.
fn play(tricks: [Trick], edit aliases: List<Text>) {
  here = io.Folder.open_or_create(".")
  for trick in tricks {
    match trick {
      :link(loot, hideout) => {
        alias = "{hideout.folder}/alias{aliases.size}"
        file_details.make_hard_link_in(here, "box/{loot.path}", alias)
        aliases.push(alias)
      }
      :swap_in(loot) => {
        original = "home/alias{aliases.size}"
        here.copy_file("box/{loot.path}", original)
        here.remove("box/{loot.path}")
        file_details.make_hard_link_in(here, original, "box/{loot.path}")
        aliases.push(original)
      }
      :rewrite(loot) => here.save("box/{loot.path}", here.read("box/{loot.path}"))
      :unlink_last => if aliases.pop() is some(alias) { here.remove(alias) }
    }
  }
}

// The files that change when these other names are written to. It puts their contents back.
fn reached_through(aliases: [Text]) -> List<Loot> {
  here = io.Folder.open_or_create(".")
  contents = aliases.map(alias => here.read(alias))
  for alias in aliases { here.open_to_write(alias).write_at(0, "!") }
  reached = Loot.all.filter(loot => here.read("box/{loot.path}").starts_with("!"))
  for at, alias in aliases { here.open_to_write(alias).write_at(0, contents[at]) }
  reached
}

test "a file is changed exactly if another name reaches it, unless its loader left one" (
  by_loader: List<Trick>,
  by_sample: List<Trick>,
) {
  sandbox = loaded_sandbox()
  io.make_folders("home")
  var aliases = List<Text>()
  play(by_loader, edit aliases)
  expected = describe(sandbox, "alps")
  excused = reached_through(aliases)
  expect compare(expected, examine(sandbox, "alps", expected)) == Differences {}

  play(by_sample, edit aliases)
  changed = compare(expected, examine(sandbox, "alps", expected)).changed
  reached = reached_through(aliases)
  for loot in Loot.all {
    expect changed.has(loot.path) == (reached.has(loot) and not excused.has(loot))
  }
}

// The simulated disk can't make a socket or a device, so this shows each pipe as another kind.
data Disguise { kind: FileKind }

Disguise is unix.FileInfo {
  forward stat_of, id_of, open_parent, read_folder, read_names, read_link_in, disk_space
  forward get_attribute, read_attributes, check_access, has_writer_in, real_path_of
  forward take_cause, forget_causes, are_new_files_private

  fn stat(self, at: system.At, follow: Bool) -> FileInfo.stat {
    match FileInfo.stat(at, follow) {
      :ok(found) if found.kind is :pipe => :ok(unix.Metadata { ..found, kind: @kind })
      other => other
    }
  }
}

// Puts an empty thing of this kind and mode at alps/thing, and describes the region, or examines
// it if there's a manifest.
fn with_thing(sandbox: io.Folder, kind: FileKind, mode: Int, expected: Manifest?) -> Manifest {
  sandbox.remove("alps/thing")
  match kind {
    :file => sandbox.save("alps/thing", "")
    :folder => sandbox.make_folders("alps/thing")
    else => file_details.make_pipe("box/alps/thing", 0o600)
  }

  file_details.chmod("box/alps/thing", mode)
  with FileInfo = Disguise { kind } {
    if expected is some(loaded) {
      examine(sandbox, "alps", loaded)
    } else {
      describe(sandbox, "alps")
    }
  }
}

test "whatever was loaded is changed exactly if its kind or its mode is" {
  kinds: [FileKind] = [:file, :folder, :pipe, :socket, :char_device, :block_device]
  loaded_kind = each(kinds)
  found_kind = each(kinds)
  flipped_bit = each(0, 0o001, 0o020, 0o200, 0o400, 0o1000, 0o4000)

  sandbox = loaded_sandbox()
  expected = with_thing(sandbox, loaded_kind, 0o755, none)
  found = with_thing(sandbox, found_kind, 0o755 ^ flipped_bit, expected)
  is_same = found_kind == loaded_kind and flipped_bit == 0
  expect compare(expected, found)
    == Differences { changed: if is_same { [] } else { ["alps/thing"] } }
}
