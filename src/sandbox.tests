import system { FakeDisk, FakeLog }

with Fs, Disk, FileInfo, FileControl = FakeDisk.new(), Log = FakeLog.new()

fn new_layout() -> Layout {
  layout = Layout { top: "pool" }
  io.make_folders(layout.state())
  layout
}

test "a sandbox has one holder at a time" {
  layout = new_layout()
  first = Sandbox.try_lock(layout, 1)
  expect first is not none
  expect Sandbox.try_lock(layout, 1) is none
  expect Sandbox.try_lock(layout, 2) is not none
  _ = take first
  expect Sandbox.try_lock(layout, 1) is not none
}

test "a process that outlives the borrower keeps the sandbox" {
  layout = new_layout()
  _leftover = io.lock(layout.processes_lock(1))
  expect Sandbox.try_lock(layout, 1) is none
}

test "a damaged record vouches for nothing" {
  layout = new_layout()
  io.save(layout.record(1), `{"state":"clean","regi`)
  expect Sandbox.try_lock(layout, 1) is some(sandbox)
    and sandbox.record == Record { state: :changing, regions: [] }
}
