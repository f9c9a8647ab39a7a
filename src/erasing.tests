import system { FakeDisk }

with Fs, Disk, FileInfo, FileControl = FakeDisk.new()

fn littered_sandbox() -> io.Folder {
  sandbox = io.Folder.open_or_create("box")
  sandbox.make_folders("alps/cache/deep")
  sandbox.save("alps/cache/deep/junk", "junk")
  sandbox
}

test "folders are removed whatever their modes" {
  sandbox = littered_sandbox()
  mode = each(0o000, 0o100, 0o400, 0o500)
  for path in ["alps/cache/deep", "alps/cache", "alps"] {
    file_details.set_metadata(sandbox, path, mode: mode)
  }

  erase(sandbox, "alps")
  expect sandbox.list_names().is_empty()
}

test "a read-only folder keeps its mode when a stray is removed from it" {
  sandbox = littered_sandbox()
  file_details.set_metadata(sandbox, "alps", mode: 0o555)
  erase(sandbox, "alps/cache")
  expect sandbox.list_names("alps").is_empty()
  expect file_details.metadata_in(sandbox, "alps")?.mode == 0o555
}

test "what a link leads to is left alone" {
  sandbox = littered_sandbox()
  Fs.files["home/thesis"] = copy "years of work".bytes
  file_details.chmod("home", 0o500)
  file_details.make_symlink("../home", "box/shortcut")
  file_details.make_symlink("../../../home", "box/alps/cache/shortcut")
  file_details.set_metadata(sandbox, "alps/cache", mode: 0o500)

  for path in ["shortcut", "alps"] { erase(sandbox, path) }
  expect sandbox.list_names().is_empty()
  expect io.read_text("home/thesis") == "years of work"
  expect file_details.metadata("home", false)?.mode == 0o500
}

test "a disk that's mounted in the sandbox isn't emptied" {
  sandbox = littered_sandbox()
  sandbox.make_folders("alps/remote")
  Fs.mount("box/alps/remote")
  sandbox.save("alps/remote/thesis", "years of work")
  expect erase(sandbox, each("alps/remote/thesis", "alps/remote", "alps")) fails io.Error {
    reason: :busy,
    ..,
  }

  expect sandbox.read_text("alps/remote/thesis") == "years of work"
}
