import system { FakeDisk }
import ./bind_mount { BindMount }

with Fs, Disk, FileInfo, FileControl = FakeDisk.new()

fn littered_sandbox() -> io.Folder {
  sandbox = io.Folder.open_or_create("box")
  sandbox.make_folders("alps/cache/deep")
  sandbox.save("alps/cache/deep/junk", "junk")
  sandbox
}

test "folders are removed whatever their modes" {
  sandbox = littered_sandbox()
  mode = each(0o000, 0o100, 0o400, 0o500)
  for path in ["alps/cache/deep", "alps/cache", "alps"] {
    file_details.set_metadata(sandbox, path, mode: mode)
  }

  erase(sandbox, "alps")
  expect sandbox.list_names().is_empty()
}

test "a read-only folder keeps its mode when a stray is removed from it" {
  sandbox = littered_sandbox()
  file_details.set_metadata(sandbox, "alps", mode: 0o555)
  erase(sandbox, "alps/cache")
  expect sandbox.list_names("alps").is_empty()
  expect file_details.metadata_in(sandbox, "alps")?.mode == 0o555
}

test "what a link leads to is left alone" {
  sandbox = littered_sandbox()
  Fs.files["home/thesis"] = copy "years of work".bytes
  file_details.chmod("home", 0o500)
  file_details.make_symlink("../home", "box/shortcut")
  file_details.make_symlink("../../../home", "box/alps/cache/shortcut")
  file_details.set_metadata(sandbox, "alps/cache", mode: 0o500)

  for path in ["shortcut", "alps"] { erase(sandbox, path) }
  expect sandbox.list_names().is_empty()
  expect io.read_text("home/thesis") == "years of work"
  expect file_details.metadata("home", false)?.mode == 0o500
}

test "a disk that's mounted in the sandbox isn't emptied" {
  sandbox = littered_sandbox()
  sandbox.make_folders("alps/remote")
  Fs.mount("box/alps/remote")
  sandbox.save("alps/remote/thesis", "years of work")
  expect erase(sandbox, each("alps/remote/thesis", "alps/remote", "alps")) fails io.Error {
    reason: :busy,
    ..,
  }

  expect sandbox.read_text("alps/remote/thesis") == "years of work"
}

test "a folder that's bound into the sandbox is left as it is, whatever the modes" {
  sandbox = littered_sandbox()
  sandbox.make_folders("alps/cache/remote")
  sandbox.save("alps/cache/remote/thesis", "years of work")
  mode = each(0o755, 0o500, 0o300, 0o000)
  file_details.set_metadata(sandbox, "alps/cache/remote", mode: mode)
  file_details.set_metadata(sandbox, "alps/cache", mode: each(0o755, 0o555, 0o100))

  mount = BindMount { at: "box/alps/cache/remote" }
  with FileControl = mount, FileInfo = mount {
    expect erase(sandbox, each("alps/cache/remote", "alps/cache", "alps")) fails io.Error {
      reason: :busy,
      ..,
    }
  }

  expect Fs.files.has("box/alps/cache/remote/thesis")
  expect file_details.metadata_in(sandbox, "alps/cache/remote")?.mode == mode
}

test "nothing is removed from inside a bind mount, but what's beside it is" {
  sandbox = littered_sandbox()
  sandbox.make_folders("alps/remote")
  sandbox.save("alps/remote/thesis", "years of work")
  mount = BindMount { at: "box/alps/remote" }
  with FileControl = mount, FileInfo = mount {
    expect erase(sandbox, "alps/remote/thesis") fails io.Error { reason: :busy, .. }
    erase(sandbox, "alps/cache")
  }

  expect Fs.files.keys() == ["box/alps/remote/thesis"]
}
