import codec
import system { FakeDisk }
import ./bind_mount { BindMount }

with Fs, Disk, FileInfo, FileControl = FakeDisk.new()

test "a sandbox's own mode is put back, and what it holds is kept" {
  parent = io.Folder.open_or_create("sandboxes")
  names: List<Text> = each([], ["alps"])
  parent.make_folders("1")
  for name in names { parent.make_folders("1/{name}") }
  file_details.set_metadata(parent, "1", mode: each(0o000, 0o500, 0o777))

  expect restore_folder(parent, "1")
  expect file_details.metadata_in(parent, "1")?.mode == 0o755 and parent.list_names("1") == names
  expect not restore_folder(parent, "1")
}

test "a folder that's bound over a whole sandbox isn't taken for it" {
  parent = io.Folder.open_or_create("sandboxes")
  parent.make_folders("1")
  parent.save("1/thesis", "years of work")
  mode = each(0o755, 0o700, 0o300, 0o000)
  file_details.set_metadata(parent, "1", mode: mode)
  mount = BindMount { at: "sandboxes/1" }
  with FileControl = mount, FileInfo = mount {
    expect restore_folder(parent, "1") fails io.Error { reason: :busy, .. }
  }

  expect file_details.metadata_in(parent, "1")?.mode == mode
}

type Replacement = nothing | file | link | disk | bind_mount

test "the quick look only passes a sandbox whose folder is still its own" {
  layout = Layout { top: "pool" }
  parent = io.Folder.open_or_create(layout.sandboxes())
  replacement = each(Replacement.all)
  match replacement {
    :nothing | :bind_mount => parent.make_folders("1/alps")
    :file => parent.save("1", "")
    :link => {
      parent.make_folders("elsewhere/alps")
      file_details.make_symlink_below(parent, "1", "elsewhere")
    }
    :disk => {
      parent.make_folders("1")
      Fs.mount("pool/sandboxes/1")
      parent.make_folders("1/alps")
    }
  }

  mount = BindMount { at: if replacement is :bind_mount { "pool/sandboxes/1" } else { "unused" } }
  with FileControl = mount, FileInfo = mount {
    expect has_just_these(layout, 1, [Loaded { name: "alps", load: "fetch" }])
      == (replacement is :nothing)
  }
}

// What the last release saved for the region in the test below.
const older_manifest = """
  81f6096c44616c7073c1b36c19ed014a616c70732f696e646578c3a9fd19a4010258204355a46b19d348dc2f57c046f8
  ef63d4538ebb936000f3c9ee954a27460dd8654b616c70732f6c6174657374c1b20b4574696c657346616c70732f70c0
  700c4a616c70732f74696c6573c3a9fd19a401065820d1bbb6f92b846944a48e150378b4cdd8536f53b61d508dcb77e5
  6ff247c12b5249616c70732f7477696ec3a9fd19a401065820d1bbb6f92b846944a48e150378b4cdd8536f53b61d508d
  cb77e56ff247c12b52
  """

test "an older manifest still vouches for its region, and still shows damage" {
  layout = Layout { top: "pool" }
  sandbox = io.Folder.open_or_create(layout.sandbox(1))
  sandbox.make_folders("alps")
  sandbox.save("alps/tiles", "peaks\n")
  sandbox.save("alps/index", "1\n")
  file_details.make_hard_link_in(sandbox, "alps/tiles", "alps/twin")
  file_details.make_symlink_below(sandbox, "alps/latest", "tiles")
  file_details.make_pipe("pool/sandboxes/1/alps/p", 0o644)
  saved = codec.from_hex(older_manifest.replace("\n", "")) else panic("it's hex")
  Fs.files["pool/state/1.manifests/alps"] = saved

  regions = [Loaded { name: "alps", load: "fetch" }]
  expect inspect(layout, io.Folder.open_to_edit(layout.sandboxes()), 1, regions) == Damage {}

  sandbox.save("alps/index", "2\n")
  sandbox.remove("alps/p")
  sandbox.save("alps/p", "")
  expect inspect(layout, io.Folder.open_to_edit(layout.sandboxes()), 1, regions).differences
    == Differences { changed: ["alps/index", "alps/p"] }
}

type Leaf = absent | kept | stray | empty_folder

// Some of these names sort between a folder's and those of what it holds.
const leaves: [Str] = ["o/1", "o/a/1", "o/a/2", "o/a-/1", "o/a/b/c/1", "o-/1", "o.1"]

test "a new name is a mess unless all that's at or below it is kept" (drawn: [Leaf; 7]) {
  layout = Layout { top: "pool" }
  sandbox = io.Folder.open_or_create(layout.sandbox(1))
  var kept = Set<Text>(), messy = Set<Text>()
  for at, path in leaves {
    if drawn[at] is :absent { continue }
    sandbox.make_folders(path)
    if drawn[at] is not :empty_folder {
      sandbox.remove(path)
      sandbox.save(path, "")
    }

    if drawn[at] is :kept { kept.add(path) } else { messy.add(path.cut('/').0) }
  }

  found = inspect(layout, io.Folder.open_to_edit(layout.sandboxes()), 1, [], kept)
  expect found.differences == Differences { added: messy.keys().sorted() }
  expect found.strays == sandbox.list_names()
}

test "a new folder that can't be listed is a mess" {
  layout = Layout { top: "pool" }
  Fs.files["pool/sandboxes/1/out/map"] = []
  Fs.denied = ["pool/sandboxes/1/out"]
  expect inspect(layout, io.Folder.open_to_edit(layout.sandboxes()), 1, [], Set.of([
    Text("out/map"),
  ])).differences.added == ["out"]
}
