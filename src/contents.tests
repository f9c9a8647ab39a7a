import system { FakeDisk }
import ./manifest { Differences, compare }

with Fs, Disk, FileInfo, FileControl = FakeDisk.new()

fn loaded_sandbox() -> io.Folder {
  sandbox = io.Folder.open_or_create("box")
  sandbox.make_folders("alps/tiles")
  sandbox.save("alps/tiles/1", "peak")
  sandbox.save("alps/index", "one")
  file_details.make_symlink_below(sandbox, "alps/latest", "index")
  sandbox
}

fn differences_after(mess: fn(io.Folder) fails io.Error) -> Differences {
  sandbox = loaded_sandbox()
  expected = describe(sandbox, "alps")
  mess(sandbox)
  compare(expected, examine(sandbox, "alps", expected))
}

test "writing the same bytes again isn't damage" {
  expect differences_after(box => box.save("alps/index", "one")) == Differences {}
}

test "a change is seen even if the size and the time are as they were" {
  found = differences_after(box => {
    before = box.stat("alps/index") else panic("it was loaded")
    box.open_to_write("alps/index").write_at(0, "two")
    file_details.set_metadata(box, "alps/index", modified: before.modified)
  })

  expect found == Differences { changed: ["alps/index"] }
}

test "a changed mode is damage, even one that forbids reading" {
  path = each("alps", "alps/tiles", "alps/index")
  mode = each(0o000, 0o100, 0o400, 0o777)
  found = differences_after(box => file_details.set_metadata(box, path, mode: mode))
  expect found.changed.has(path) and found.added.is_empty()
}

test "a link that leads somewhere else is damage" {
  found = differences_after(box => {
    box.remove("alps/latest")
    file_details.make_symlink_below(box, "alps/latest", "tiles/1")
  })

  expect found == Differences { changed: ["alps/latest"] }
}

test "a link to the moved folder doesn't pass for the folder" {
  found = differences_after(box => {
    box.rename("alps", "moved")
    file_details.make_symlink_below(box, "alps", "moved")
  })

  expect found.changed == ["alps"] and found.missing.size == 4
}

test "a stray folder is listed once, whatever is in it" {
  found = differences_after(box => {
    box.make_folders("alps/cache/deep")
    box.remove("alps/tiles/1")
  })

  expect found == Differences { added: ["alps/cache"], missing: ["alps/tiles/1"] }
}

test "a region that can't be read gets no manifest" {
  sandbox = loaded_sandbox()
  file_details.set_metadata(sandbox, "alps/index", mode: 0)
  expect describe(sandbox, "alps") fails io.Error { reason: :denied, .. }
}

test "a region whose folder is gone gets no manifest" {
  expect describe(loaded_sandbox(), "oslo") fails io.Error { reason: :missing, .. }
}
