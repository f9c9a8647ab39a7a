// Runs a command in a sandbox, and keeps the sandbox locked for as long as any process that the
// command started is alive.
import exec
import io
import system

// Scripts redirect the low descriptors for their own use.
const lock_descriptor = 100

pub data Launch {
  program: Text,
  arguments: List<Text>,
  folder: Path,
  variables: List<exec.Variable>,
  input: exec.Stdio,
}

pub data CannotStart { program: Text, reason: system.FsError? }

CannotStart is Shown {
  fn text(self) -> LogLine {
    match @reason {
      some(reason) => "can't run {@program}: {reason}"
      none => "can't run {@program}: it isn't a program, or a script with a #! line"
    }
  }
}

// The codes that a shell uses.
pub fn CannotStart.exit_code(self) -> u8 {
  if @reason is some(:missing) { 127 } else { 126 }
}

// Returns the command's exit code as a shell gives it, once all of its processes are gone.
//
// The command runs as a tree, whose supervisor holds the lock at `lock_path` until every descendant
// has ended, even one that closed its descriptors or began a new session. If this program is
// killed, the supervisor kills them all first. The descendants inherit the lock too, in case it's
// the supervisor that's killed.
pub fn run(launch: Launch, lock_path: Path) -> u8 {
  child = start(launch, lock_path)
  code = match exec.wait_for_end(child) {
    :exited(status) => status
    :killed(signal) => 128 + signal
    :gone | :timed_out => panic("only this function waits for the child, and with no limit")
  }

  // Only if the supervisor was killed can there be anything left to stop or to wait for.
  exec.stop_adopted(:kill, 0s)
  _all_gone = io.lock(lock_path)
  u8(code)
}

// This process lets go of the lock on return, so that taking it again shows that the tree has.
fn start(launch: Launch, lock_path: Path) -> exec.Child {
  if Exec.adopt_orphans() is :failed(reason) { fail reason }
  lock = io.lock(lock_path)
  inherited_lock = match Exec.from_file(lock.file, 0) {
    :ok(descriptor) => descriptor
    :failed(reason) => fail io.error(lock_path, reason)
  }

  options = exec.Start {
    input: launch.input,
    output: :inherit,
    error: :inherit,
    extra_fds: [inherited_lock.id()],
    first_extra_fd: lock_descriptor,
    folder: launch.folder,
    env: launch.variables,
    group: :tree(forever),
  }

  match exec.start(exec.any_program(launch.program, launch.arguments), options) {
    :started(child) => child
    :not_runnable => fail CannotStart { program: launch.program, reason: none }
    :failed(reason) => fail CannotStart { program: launch.program, reason }
  }
}
