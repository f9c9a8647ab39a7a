// A sandbox that this process has locked. The system releases the locks however their holders end,
// so none is ever stale.
import exec
import io
import unix
import ./layout { Layout }
import ./processes { Launch }
import ./record { Record, Run, State }

pub unique type Sandbox {
  layout: Layout,
  lock: io.Lock,
  pub readonly number: Int,
  pub readonly record: Record,
}

// Returns none if the sandbox has a borrower, or any process of its last borrower's is still alive.
pub fn Sandbox.try_lock(layout: Layout, number: Int) -> Sandbox? {
  lock = try lock_if_free(layout.borrower_lock(number))
  _processes = try lock_if_free(layout.processes_lock(number))
  Sandbox { layout, lock, number, record: record.read(layout.record(number)) }
}

fn lock_if_free(path: Path) -> io.Lock? {
  io.lock(path, 0s) catch io.Error { reason: :busy, .. } { none }
}

// Runs a sample here, and returns its exit code once all of its processes are gone.
pub fn Sandbox.lend(edit self, run: Run, program: Str, arguments: [Text]) -> u8 {
  io.make_folders(@layout.sandbox(@number))
  @save_state(:lent(run))

  // The sample has a process group of its own, so reading the terminal would suspend it.
  input: exec.Stdio = if Terminal.is_terminal(:input) { :discard } else { :inherit }
  launch = Launch {
    program: from_callers_folder(program),
    arguments,
    folder: @layout.sandbox(@number),
    variables: [@pool_variable()],
    input,
  }

  processes.run(launch, @layout.processes_lock(@number))
}

fn from_callers_folder(program: Str) -> Text {
  is_relative_path = program.has('/') and not program.starts_with("/")
  if is_relative_path { "{io.real_path(".")}/{program}" } else { program }
}

fn Sandbox.pool_variable(self) -> exec.Variable {
  exec.Variable { name: "SANDPOOL", value: io.real_path(@layout.top) }
}

// After this, the next borrower takes the contents on trust.
pub fn Sandbox.mark_clean(edit self) { @save_state(:clean) }

fn Sandbox.save_state(edit self, state: State) {
  @record.state = state
  @record.save(@layout.record(@number))
}
