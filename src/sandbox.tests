import system { FakeDisk, FakeLog }

with Fs, Disk, FileInfo, FileControl = FakeDisk.new(), Log = FakeLog.new()

fn new_layout() -> Layout {
  layout = Layout { top: "pool" }
  io.make_folders(layout.state())
  layout
}

fn attempt(layout: Layout, number: Int) -> Attempt {
  var census = Census.new()
  pool = Identity.of(io.Folder.open_to_read(layout.top), io.Folder.open_to_read(layout.state()))
  Sandbox.try_lock(layout, pool, number, edit census)
}

test "a sandbox has one holder at a time" {
  layout = new_layout()
  first = attempt(layout, 1)
  expect first is :free(_)
  expect attempt(layout, 1) is :busy([])
  expect attempt(layout, 2) is :free(_)
  _ = take first
  expect attempt(layout, 1) is :free(_)
}

test "a process that outlives the borrower keeps the sandbox" {
  layout = new_layout()
  _leftover = io.lock(layout.processes_lock(1))
  expect attempt(layout, 1) is :busy([])
}

test "a damaged record vouches for nothing" {
  layout = new_layout()
  io.save(layout.record(1), `{"state":"clean","regi`)
  expect attempt(layout, 1) is :free(sandbox)
    and sandbox.record == Record { state: :changing, regions: [] }
}
