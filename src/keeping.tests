import system { FakeDisk, FakeLog }
import ./identity { Identity }
import ./layout { Layout }
import ./occupants { Census }

with Fs, Disk, FileInfo, FileControl = FakeDisk.new(), Log = FakeLog.new()

const places = Layout { top: "pool" }

// Each file holds its own path.
fn sandbox_with(paths: [Str]) -> io.Folder {
  sandbox = io.Folder.open_or_create(places.sandbox(1))
  for path in paths {
    if path.cut_last('/') is (above, some(_)) { sandbox.make_folders(above) }
    sandbox.save(path, path)
  }

  sandbox
}

fn keep(paths: List<Text>) {
  pool = Identity.of(io.Folder.open_to_read(places.top), io.Folder.open_or_create(places.state()))
  var census = Census.new()
  :free(borrowed) = Sandbox.try_lock(places, pool, 1, edit census) else panic("nobody has it")
  _ = keep_files(borrowed, Wishes { sample: "a", paths, logs: "logs" })
}

fn kept_files() -> io.Folder { io.Folder.open_or_create("logs/a.kept") }

// The paths that the log says couldn't be kept. It mustn't say anything else.
fn refused() -> List<Text> {
  Log.lines.map(line => {
    rest = line.strip_prefix("sandpool: couldn't keep ") else panic("the log has {line}")
    copy rest.cut(':').0
  })
}

test "a path may be spelled in any way, and more than once" {
  _ = sandbox_with(["out/map"])
  keep(["./out//./map", "out/map"])
  expect kept_files().read_text("out/map") == "out/map" and refused().is_empty()
}

test "what isn't a regular file isn't kept, and its earlier file goes" {
  sandbox = sandbox_with(["out/map", "fine"])
  file_details.make_symlink_below(sandbox, "link", "fine")
  file_details.make_symlink_below(sandbox, "linked", "out")
  file_details.make_pipe("pool/sandboxes/1/pipe", 0o644)
  path = each("nothing", "out", "link", "linked/map", "pipe", "out/map/below")
  Fs.files["logs/a.kept/{path}"] = copy "last night".bytes

  keep([path, "fine"])
  expect refused() == [path] and not kept_files().exists(path)
  expect kept_files().read_text("fine") == "fine"
}

test "nor is a path that can't name a file" {
  _ = sandbox_with(["fine"])
  keep([each(".", "./.", "a\u{0}b"), "fine"])
  expect refused().size == 1 and kept_files().list_names() == ["fine"]
}

test "an earlier link or read-only file is replaced, and not written through" {
  _ = sandbox_with(["link", "locked"])
  kept = kept_files()
  kept.save("thesis", "years of work")
  file_details.make_symlink_below(kept, "link", "thesis")
  kept.save("locked", "last night", mode: 0o400)

  keep(["link", "locked"])
  expect kept.read_text("link") == "link" and kept.read_text("locked") == "locked"
  expect kept.read_text("thesis") == "years of work" and refused().is_empty()
}

test "something else that's in the way is left alone" {
  _ = sandbox_with(["out/map", "route", "fine"])
  kept = kept_files()
  kept.save("out", "mine")
  kept.make_folders("route")
  kept.save("route/1", "mine")

  keep(["out/map", "route", "fine"])
  expect refused() == ["out/map", "route"] and kept.read_text("fine") == "fine"
  expect kept.read_text("out") == "mine" and kept.read_text("route/1") == "mine"
}

test "a full disk leaves neither a part of the file nor last night's" {
  sandbox_with([]).save("map", "x".repeat(100_000))
  kept_files().save("map", "last night")
  Fs.free_bytes = 50_000
  keep(["map"])
  expect refused() == ["map"] and kept_files().list_names().is_empty()
}

test "the log says so if an earlier file can't be removed" {
  _ = sandbox_with([])
  kept_files().save("map", "last night")
  Fs.denied = ["logs/a.kept/map"]
  keep(["map"])
  expect Log.lines.size == 2
  expect Log.lines[1].starts_with("sandpool: an earlier map may still be there: ")
}

test "a private file stays private" {
  sandbox_with([]).save("token", "secret", mode: 0o600)
  keep(["token"])
  expect file_details.metadata_in(kept_files(), "token")?.mode == 0o600
}
