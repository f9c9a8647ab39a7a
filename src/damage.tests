import system { FakeDisk }
import ./bind_mount { BindMount }

with Fs, Disk, FileInfo, FileControl = FakeDisk.new()

test "a sandbox's own mode is put back, and what it holds is kept" {
  parent = io.Folder.open_or_create("sandboxes")
  names: List<Text> = each([], ["alps"])
  parent.make_folders("1")
  for name in names { parent.make_folders("1/{name}") }
  file_details.set_metadata(parent, "1", mode: each(0o000, 0o500, 0o777))

  expect restore_folder(parent, "1")
  expect file_details.metadata_in(parent, "1")?.mode == 0o755 and parent.list_names("1") == names
  expect not restore_folder(parent, "1")
}

test "a folder that's bound over a whole sandbox isn't taken for it" {
  parent = io.Folder.open_or_create("sandboxes")
  parent.make_folders("1")
  parent.save("1/thesis", "years of work")
  mode = each(0o755, 0o700, 0o300, 0o000)
  file_details.set_metadata(parent, "1", mode: mode)
  mount = BindMount { at: "sandboxes/1" }
  with FileControl = mount, FileInfo = mount {
    expect restore_folder(parent, "1") fails io.Error { reason: :busy, .. }
  }

  expect file_details.metadata_in(parent, "1")?.mode == mode
}

type Replacement = nothing | file | link | disk | bind_mount

test "the quick look only passes a sandbox whose folder is still its own" {
  layout = Layout { top: "pool" }
  parent = io.Folder.open_or_create(layout.sandboxes())
  replacement = each(Replacement.all)
  match replacement {
    :nothing | :bind_mount => parent.make_folders("1/alps")
    :file => parent.save("1", "")
    :link => {
      parent.make_folders("elsewhere/alps")
      file_details.make_symlink_below(parent, "1", "elsewhere")
    }
    :disk => {
      parent.make_folders("1")
      Fs.mount("pool/sandboxes/1")
      parent.make_folders("1/alps")
    }
  }

  mount = BindMount { at: if replacement is :bind_mount { "pool/sandboxes/1" } else { "unused" } }
  with FileControl = mount, FileInfo = mount {
    expect has_just_these(layout, 1, [Loaded { name: "alps", load: "fetch" }])
      == (replacement is :nothing)
  }
}
