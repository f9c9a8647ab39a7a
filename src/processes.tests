import exec { FakeChildren, FakeExec, FakeStreams, Orphan, Script, Scripts }
import system { Disks, FakeDisk, FakeLog }
import unix { Children, FakeMachine, FakeProcess }

with Fs, Disk, Disks, FileInfo, FileControl = FakeDisk.new(), Log = FakeLog.new()
with Exec, Scripts = FakeExec.new(), Children = FakeChildren.new(), Net = FakeStreams.new()
with Process = FakeProcess.new(), Machine = FakeMachine.new()

// The ways in which a tree can end while one of its processes lives on.
type Loss =
  | supervisor_killed
  | supervisor_killed_while_stopping
  | supervisor_killed_after_its_limit
  | given_up_on  // The supervisor couldn't kill it, as under sudo.

fn adopt_after(delay: Duration, pid: Int) {
  _ = tasks.sleep(delay)
  Exec.orphans.push(Orphan { pid, is_running: true, ignores_signals: true })
}

const leftover = 9001

fn launch_with(limit: Duration) -> Launch {
  Launch {
    program: "sample",
    arguments: [],
    folder: ".",
    variables: [],
    input: :discard,
    linger: 0s,
    limit,
  }
}

// Runs a command whose tree ends after 10 seconds, and passes `leftover` to this process.
fn run_and_lose_a_process(loss: Loss) {
  code = if loss is :supervisor_killed { 137 } else { 0 }
  Exec.register("sample", Script { code, steps: [:sleep(10s)], ignores_signals: true })
  if loss is :given_up_on { Exec.killed_leftovers.answer_next(true) }

  launch = launch_with(if loss is :supervisor_killed_after_its_limit { 9s } else { forever })
  _ = tasks.all(() => follow(launch, loss), () => adopt_after(10s - 1ms, leftover))
}

fn follow(launch: Launch, loss: Loss) {
  if loss is :supervisor_killed_while_stopping {
    expect tasks.limit_waits(
      9s,
      () => run(launch, io.Folder.open_to_edit("."), "lock"),
    ) fails Interrupted {}
  } else {
    _ = run(launch, io.Folder.open_to_edit("."), "lock")
  }
}

fn still_running() -> List<Int> {
  Exec.orphans.filter(orphan => orphan.is_running).map(orphan => orphan.pid)
}

test "however a tree loses a process, that's gone when the run ends" {
  run_and_lose_a_process(each(Loss.all))
  expect still_running().is_empty()
}

test "a process that's adopted while the tree is whole is someone else's, and is spared" {
  loss = each(Loss.all)
  delay = each(1ms, 1s, 8s)
  _ = tasks.all(() => run_and_lose_a_process(loss), () => adopt_after(delay, 9002))
  expect still_running() == [9002]
}

// Returns how a command that needs `needed` ends under a limit of 10 seconds, and how long it took.
fn run_for(needed: Duration, ignores_signals: Bool) -> (Ending, Duration) {
  Exec.register("sample", Script { steps: [:sleep(needed)], ignores_signals })
  started = Clock.monotonic()
  ending = run(launch_with(10s), io.Folder.open_to_edit("."), "lock")
  (ending, Clock.monotonic() - started)
}

test "a command that ends within its limit is left alone" {
  (ending, _) = run_for(each(0s, 9.9s), false)
  expect ending == Ending { exit_code: 0 } and Exec.signals.is_empty()
}

test "at its limit a command gets SIGTERM, and SIGKILL 3 seconds later" {
  is_stubborn = each(false, true)
  (ending, took) = run_for(1h, is_stubborn)
  expect ending == Ending { exit_code: if is_stubborn { 137 } else { 143 }, is_late: true }
  expect took.round_down(100ms) == if is_stubborn { 13s } else { 10s }
}

test "a command that exits with 0 after its limit is late" {
  (ending, _) = run_for(each(10.1s, 12s), true)
  expect ending == Ending { exit_code: 0, is_late: true }
}
