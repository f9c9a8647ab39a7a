// A sandbox that this process has locked. The system releases the locks however their holders end,
// so none is ever stale.
import bytes
import exec
import io
import unix
import ./config { Region }
import ./contents
import ./damage { Damage }
import ./erasing { erase }
import ./layout { Layout }
import ./plan { Loaded, Plan }
import ./processes { Ending, Launch }
import ./record { Record, Run, State }

pub unique type Sandbox {
  layout: Layout,
  lock: io.Lock,
  pub readonly number: Int,
  pub readonly record: Record,
  // Whether the contents are known to be what the record lists.
  pub readonly is_trusted: Bool,
}

// Returns none if the sandbox has a borrower, or any process of its last borrower's is still alive.
pub fn Sandbox.try_lock(layout: Layout, number: Int) -> Sandbox? {
  claim if succeeds and result is some(locked) and locked.is_trusted {
    locked.record.state is :clean
  }

  lock = try lock_if_free(layout.borrower_lock(number))
  _processes = try lock_if_free(layout.processes_lock(number))
  saved = record.read(layout.record(number))
  is_trusted = saved.state is :clean and damage.has_just_these(layout, number, saved.regions)
  Sandbox { layout, lock, number, record: saved, is_trusted }
}

fn lock_if_free(path: Path) -> io.Lock? {
  io.lock(path, 0s) catch io.Error { reason: :busy, .. } { none }
}

pub data LoadFailed { region: Text, exit_code: u8 }

LoadFailed is Shown {
  fn text(self) -> LogLine { "loading {@region} failed with exit code {@exit_code}" }
}

// If a region fails to load, those that were loaded before it are kept.
pub fn Sandbox.prepare(edit self, plan: Plan) {
  proved require @is_trusted
  claim @is_trusted

  _ = damage.restore_folder(io.Folder.open_or_create(@layout.sandboxes()), "{@number}")

  // The record drops a region before its files go, so that it never lists one that isn't whole.
  @record.regions.retain(loaded => not plan.remove.has(loaded))
  @save_state(:changing)
  @erase_unlisted()
  for region in plan.load { @load(region) }
}

fn Sandbox.load(edit self, region: Region) {
  @open().make_folders(region.name, durable: false)
  folder: Path = "{@layout.sandbox(@number)}/{region.name}"
  launch = Launch {
    program: "sh",
    // Standard output is for the sample alone.
    arguments: ["-c", "exec >&2; {region.load}"],
    folder: folder.any_links(),
    variables: [@pool_variable(), exec.Variable { name: "SANDPOOL_REGION", value: region.name }],
    input: :discard,
    linger: forever,
  }

  exit_code = processes.run(launch, @layout.processes_lock(@number)).exit_code
  if exit_code == 0 {
    manifest = contents.describe(@open(), region.name)
    io.make_folders(@layout.manifests(@number))
    io.save(@layout.manifest(@number, region.name), bytes.encode(manifest))
    @record.regions.push(Loaded { name: region.name, load: region.load })
    @save_state(:changing)
  }

  @erase_unlisted()
  if exit_code != 0 { fail LoadFailed { region: region.name, exit_code } }
}

fn Sandbox.open(self) -> io.Folder {
  io.Folder.open_to_edit(@layout.sandboxes()).subfolder("{@number}")
}

fn Sandbox.erase_unlisted(self) {
  folder = @open()
  for name in damage.unlisted(folder, @record.regions) { erase(folder, name) }
}

// Compares the contents with their manifests, and removes all that doesn't match, including the
// whole of a damaged region.
pub fn Sandbox.verify(edit self) -> Damage {
  claim if succeeds { @is_trusted and damage.inspect returned _ }

  found = damage.inspect(@layout, @number, @record.regions)

  // Nothing is saved until there's room again, since the sample may have filled the disk.
  folder = @open()
  for path in found.strays + found.spoiled { erase(folder, path) }
  @record.regions.retain(loaded => not found.spoiled.has(loaded.name))
  @save_state(:changing)
  @is_trusted = true
  found
}

pub data Sample { program: Text, arguments: List<Text>, linger: Duration }

// Runs a sample here, and returns once all of its processes are gone.
pub fn Sandbox.lend(edit self, run: Run, sample: Sample) -> Ending {
  proved require @is_trusted
  claim not @is_trusted

  @is_trusted = false
  @save_state(:lent(run))

  // The sample has a process group of its own, so reading the terminal would suspend it.
  input: exec.Stdio = if Terminal.is_terminal(:input) { :discard } else { :inherit }
  launch = Launch {
    program: from_callers_folder(sample.program),
    arguments: sample.arguments,
    folder: @layout.sandbox(@number),
    variables: [@pool_variable()],
    input,
    linger: sample.linger,
  }

  processes.run(launch, @layout.processes_lock(@number))
}

fn from_callers_folder(program: Str) -> Text {
  is_relative_path = program.has('/') and not program.starts_with("/")
  if is_relative_path { "{io.real_path(".")}/{program}" } else { program }
}

fn Sandbox.pool_variable(self) -> exec.Variable {
  exec.Variable { name: "SANDPOOL", value: io.real_path(@layout.top) }
}

// After this, the next borrower takes the contents on trust, so they have to be on the disk first.
pub fn Sandbox.mark_clean(edit self) {
  proved require @is_trusted

  io.sync_tree(@layout.sandbox(@number))
  @save_state(:clean)
}

fn Sandbox.save_state(edit self, state: State) {
  @record.state = state
  @record.save(@layout.record(@number))
}
