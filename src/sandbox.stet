// A sandbox that this process has locked. The system releases the locks however their holders end,
// so none is ever stale.
import bytes
import exec
import file_details
import io
import unix
import ./config { Region }
import ./contents
import ./damage { Damage }
import ./erasing { erase }
import ./history { Entry, Mess, Run }
import ./identity { Identity, Lost }
import ./layout { Layout }
import ./occupants { Census }
import ./plan { Loaded, Plan }
import ./processes { Ending, Launch, Output }
import ./record { Record, State }

pub unique type Sandbox {
  pub readonly layout: Layout,
  pool: Identity,
  lock: io.Lock,
  pub readonly number: Int,
  pub readonly record: Record,
  has_saved_record: Bool = false,
  // Whether the contents are known to be what the record lists.
  pub readonly is_trusted: Bool,
  // Known once it has been inspected on return, even if the repair then fails.
  pub readonly came_back_messy: Bool? = none,
}

// If a busy sandbox's borrower has died, `pids` has the processes that are still working in it.
pub type Attempt = free(Sandbox) | busy(pids: List<Int>)

// A sandbox is busy if it has a borrower, or if its last one died and a process still holds the
// inherited lock or is working in it.
pub fn Sandbox.try_lock(
  layout: Layout,
  pool: Identity,
  number: Int,
  edit census: Census,
) -> Attempt {
  // The record is this sandbox's own, and is read only once both of its locks have been taken.
  claim before record.read(places, at) {
    places == layout
      and at == number
      and io.lock(layout.borrower_lock(number)) returned _
      and io.lock(layout.processes_lock(number)) returned _
  }

  claim if succeeds and result is :free(locked) {
    locked.layout == layout
      and locked.pool == pool
      and locked.number == number
      and last record.read returned saved
      and saved == locked.record
  }

  claim if succeeds and result is :free(locked) {
    any io.lock(path, _, _) returned held {
      path == layout.borrower_lock(number) and identical(held, locked.lock)
    }
  }

  // One whose borrower died isn't trusted.
  claim if succeeds and result is :free(locked) and locked.is_trusted {
    locked.record.state is :clean
      and damage.has_just_these(layout, number, locked.record.regions) returned true
  }

  // Nor is it handed out at all, unless nobody was found working in it after it was locked.
  claim if succeeds and result is :free(locked) and locked.record.state is not :clean {
    last Census.working_in(_, layout, number) returned pids and pids.is_empty()
  }

  claim before Census.working_in(_, _, _) { io.lock(layout.borrower_lock(number)) returned _ }

  // A free one is never taken for busy, and one that was left clean is only held by a lock.
  claim if succeeds and result is :busy(pids) {
    (any io.lock(_, _, _) failed e { e.reason is :busy })
      or (last record.read returned saved
        and saved.state is not :clean
        and Census.working_in(_, layout, number) returned pids
        and not pids.is_empty())
  }

  lock = lock_if_free(layout.borrower_lock(number)) else return :busy([])
  _processes =
    lock_if_free(layout.processes_lock(number)) else return :busy(census.working_in(layout, number))

  saved = record.read(layout, number)
  if saved.state is not :clean {
    pids = census.working_in(layout, number)
    if not pids.is_empty() { return :busy(pids) }
  }

  is_trusted = saved.state is :clean and damage.has_just_these(layout, number, saved.regions)
  :free(Sandbox { layout, pool, lock, number, record: saved, is_trusted })
}

fn lock_if_free(path: Path) -> io.Lock? {
  io.lock(path, 0s) catch io.Error { reason: :busy, .. } { none }
}

// Fails with Lost unless the sandbox's paths still lead to the one that was locked, and its lock
// and record are still there to keep others out.
pub fn Sandbox.confirm(self) {
  claim if succeeds { Identity.confirm(@pool, @layout) returned _ }
  claim if succeeds and @has_saved_record { io.exists(@layout.record(@number)) returned true }

  @pool.confirm(@layout)
  held = file_details.metadata_of(@lock.file)
  has_lock = file_details.metadata(@layout.borrower_lock(@number), true)?.is_same_file(held) == true
  has_lost_record = @has_saved_record and not io.exists(@layout.record(@number))
  if has_lost_record or not has_lock { fail Lost.records(@layout.top.display()) }
}

// For after a failure, which losing the sandbox would explain.
pub fn Sandbox.fail_if_lost(self) {
  @confirm() catch io.Error(_) {}
}

// Every change is made through a folder that was opened here. So it reaches no other pool, however
// soon afterward the path leads to one.
fn Sandbox.open_in_pool(self, path: Path) -> io.Folder {
  claim if succeeds {
    after io.Folder.open_to_edit(_) returned _ { Sandbox.confirm returned _ }
  }

  folder = io.Folder.open_to_edit(path) catch e {
    @fail_if_lost()
    fail e
  }

  @confirm()
  folder
}

// Opens the folder that holds the sandboxes, and makes it if need be.
pub fn Sandbox.open_parent(self) -> io.Folder {
  claim if succeeds {
    any Sandbox.open_in_pool(_, path) returned folder {
      path == @layout.sandboxes() and identical(folder, result)
    }
  }

  if not io.exists(@layout.sandboxes()) { @open_in_pool(@layout.top).make_folders("sandboxes") }
  @open_in_pool(@layout.sandboxes())
}

pub type LoadFailed = exited(region: Text, exit_code: u8) | spoiled(region: Text)

LoadFailed is Shown {
  fn text(self) -> LogLine {
    match self {
      :exited(region, exit_code) => "loading {region} failed with exit code {exit_code}"
      :spoiled(region) => "the region {region} was found damaged after another was loaded"
    }
  }
}

// If a region fails to load, those that were loaded before it are kept, but have to be verified.
pub fn Sandbox.prepare(edit self, changes: Plan, output: Output) {
  proved require @is_trusted
  claim if succeeds { @is_trusted }
  claim @layout == old @layout
  claim if succeeds {
    after processes.run(_, _, _) returned _ { Sandbox.verify returned _ }
  }

  // The record ends up with the regions that were kept and those that were loaded, and no other.
  claim if succeeds {
    every loaded: Loaded {
      @record.regions.has(loaded)
        == (((old @record.regions).has(loaded) and not changes.remove.has(loaded))
          or any region in changes.load {
            loaded.name == region.name and loaded.load == region.load
          })
    }
  }

  // Whatever else was at the top of the sandbox has been erased.
  claim if succeeds {
    any Sandbox.erase_unlisted(swept) returned _ { swept.record.regions == @record.regions }
  }

  claim before Sandbox.load(_, region, _) { changes.load.has(region) }

  // If this process dies partway, the next borrower can tell.
  claim before erase(_, _) {
    last Record.save(saved, _, _) returned _ and saved.state is :changing
  }

  claim before processes.run(_, _, _) {
    last Record.save(saved, _, _) returned _ and saved.state is :changing
  }

  _ = damage.restore_folder(@open_parent(), "{@number}")

  // The record drops a region before its files go, so that it never lists one that isn't whole.
  @record.regions.retain(loaded => not changes.remove.has(loaded))
  @save_state(:changing)
  @erase_unlisted()
  for region in changes.load {
    invariant last Record.save(saved, _, _) returned _ and saved.state is :changing
    invariant any Sandbox.erase_unlisted(swept) returned _ {
      swept.record.regions == @record.regions
    }

    invariant not @is_trusted or processes.run never called

    @load(region, output)
  }

  if not @is_trusted { @verify_loading() }

  // Otherwise a power cut during the run could undo these changes, and the sample would be blamed.
  if not (changes.load.is_empty() and changes.remove.is_empty()) {
    io.sync_tree(@layout.sandbox(@number))
  }
}

fn Sandbox.load(edit self, region: Region, output: Output) {
  claim not @is_trusted
  claim if succeeds {
    @record.regions == old @record.regions + [Loaded { name: region.name, load: region.load }]
  }

  // A region is only recorded once its command has succeeded, and its manifest has been saved.
  claim before Record.save(_, _, _) {
    last processes.run returned ending
      and ending.exit_code == 0
      and any io.Folder.save(saved_in, name, _, _, _) returned _ {
        name == "{layout.manifests_name(old @number)}/{region.name}"
          and any Sandbox.open_in_pool(_, path) returned opened {
            path == (old @layout).state() and identical(opened, saved_in)
          }
      }
  }

  @is_trusted = false
  @open().make_folders(region.name, durable: false)
  folder: Path = "{@layout.sandbox(@number)}/{region.name}"
  launch = Launch {
    program: "sh",
    // Standard output is for the sample alone.
    arguments: ["-c", "exec >&2; {region.load}"],
    folder: folder.any_links(),
    variables: [@pool_variable(), exec.Variable { name: "SANDPOOL_REGION", value: region.name }],
    input: :discard,
    output,
    linger: forever,
  }

  exit_code = @run(launch).exit_code
  if exit_code == 0 {
    manifest = contents.describe(@open(), region.name)
    state_folder = @open_in_pool(@layout.state())
    manifests = layout.manifests_name(@number)
    state_folder.make_folders(manifests)
    state_folder.save("{manifests}/{region.name}", bytes.encode(manifest))
    @record.regions.push(Loaded { name: region.name, load: region.load })
    @save_state(:changing)
  }

  @erase_unlisted()
  if exit_code != 0 { fail LoadFailed.exited(region.name, exit_code) }
}

// A loader may have strayed into the other regions. One that it spoiled isn't loaded again here,
// since two loaders could undo each other's work forever.
fn Sandbox.verify_loading(edit self) {
  claim if succeeds { @is_trusted and @record.regions == old @record.regions }

  found = @verify(none)
  if found.spoiled.first() is some(region) { fail LoadFailed.spoiled(region) }
  if not found.differences.is_empty() {
    Log.line("sandpool: repairing a mess that was found after loading: {found.differences}")
  }
}

fn Sandbox.open(self) -> io.Folder {
  claim before io.Folder.subfolder(above, _) {
    any Sandbox.open_parent(_) returned parent { identical(above, parent) }
  }

  claim if succeeds {
    any io.Folder.subfolder(_, name) returned folder {
      name == "{@number}" and identical(folder, result)
    }
  }

  @open_parent().subfolder("{@number}")
}

fn Sandbox.erase_unlisted(self) {
  claim if succeeds {
    last damage.unlisted(regions: @record.regions) returned names
      and every name in names { erase(path: name) returned _ }
  }

  claim before erase(_, name) {
    every loaded in @record.regions { loaded.name != name }
  }

  folder = @open()
  @erase_all(folder, damage.unlisted(folder, @record.regions))
}

fn Sandbox.erase_all(self, folder: io.Folder, paths: [Text]) {
  claim before erase(_, _) {
    Sandbox.confirm returned _ and after erase(_, _) returned _ { Sandbox.confirm returned _ }
  }

  // If the records are removed just after a check, the next borrower waits here as it verifies.
  _cleaning = folder.lock()
  for path in paths {
    @confirm()
    erase(folder, path)
  }
}

// How a sample ended whose borrower is still here, the regions that it will put back, and the files
// that it has kept.
pub data Return { ending: Ending, regions: List<Region>, kept: Set<Text> }

// Compares the contents with their manifests, and removes all that doesn't match, including the
// whole of a damaged region. If the sandbox was lent, the run goes in the history.
pub fn Sandbox.verify(edit self, back: Return?) -> Damage {
  claim if succeeds {
    @is_trusted and damage.inspect(@layout, _, @number, old @record.regions, _) returned result
  }

  claim before damage.inspect(_, parent, _, _, _) {
    any Sandbox.open_parent(_) returned opened { identical(parent, opened) }
  }

  // Only the files that this borrower kept are excused.
  claim before damage.inspect(_, _, _, _, kept) {
    if back is some(given) { kept == given.kept } else { kept.is_empty() }
  }

  // All that was found is erased from this sandbox, and nothing else is.
  claim if succeeds {
    every path in result.strays + result.spoiled { erase(path: path) returned _ }
  }

  claim before erase(folder, path) {
    any Sandbox.open(_) returned opened { identical(folder, opened) }
      and last damage.inspect returned found
      and (found.strays.has(path) or found.spoiled.has(path))
  }

  // A spoiled region leaves the saved record, and the others stay.
  claim if succeeds {
    every loaded: Loaded {
      @record.regions.has(loaded)
        == ((old @record.regions).has(loaded) and not result.spoiled.has(loaded.name))
    }
  }

  claim if succeeds { last Record.save(@record, _, @number) returned _ }

  // The mess that was found is put down to the run that the sandbox was lent to.
  claim before Sandbox.note(noting, entry) {
    noting.layout == old @layout
      and old @record.state == :lent(entry.run)
      and last damage.inspect returned found
      and entry.mess.added == found.differences.added.size
      and entry.mess.changed == found.differences.changed.size
      and entry.mess.missing == found.differences.missing.size
  }

  // The evidence only goes once that has worked, or the disk has refused it. Being told to stop is
  // no reason, since the next borrower can do it. It isn't repeated once it has worked.
  claim before erase(_, _) {
    old @record.state is not :lent(_)
      or Sandbox.note returned _
      or any Sandbox.note(_, _) failed io.Error(e) { e.reason is not :canceled }
  }

  claim if succeeds and old @record.state is :lent(_) { Sandbox.note called }
  claim before Sandbox.note(_, _) { Sandbox.note never returned _ }

  // It can't come to be trusted by a check that failed.
  claim if fails { @is_trusted == old @is_trusted }

  if @record.state is :clean { @save_state(:changing) }
  started = Clock.monotonic()
  found = damage.inspect(@layout, @open_parent(), @number, @record.regions, back?.kept else Set())
  if back is not none { @came_back_messy = not found.differences.is_empty() }

  // The run is noted before its mess goes, so that a kill can't clear the sample's name. But the
  // mess may have filled the disk, so if that fails, it's tried again afterward.
  var entry = @history_entry(found, back, Clock.monotonic() - started)
  if entry is some(unsaved) and @try_to_note(unsaved) is none { entry = none }

  @erase_all(@open(), found.strays + found.spoiled)
  if entry is some(unsaved) and @try_to_note(unsaved) is some(e) {
    Log.line("sandpool: this run is missing from the history: {e}")
  }

  @record.regions.retain(loaded => not found.spoiled.has(loaded.name))
  @save_state(:changing)
  @is_trusted = true
  found
}

fn Sandbox.history_entry(self, found: Damage, back: Return?, took: Duration) -> Entry? {
  :lent(run) = @record.state else return none
  reloaded = (back?.regions else []).filter(region => found.spoiled.has(region.name))
  Entry {
    run,
    sandbox: @number,
    verified_at: Clock.now(),
    verifying_ms: took,
    exit_code: back?.ending.exit_code,
    left_processes: back?.ending.left_processes else false,
    mess: Mess.of(found.differences),
    reload_seconds: plan.loading_seconds(reloaded),
  }
}

// Returns the reason if the disk refused it.
fn Sandbox.try_to_note(self, entry: Entry) -> io.Error? {
  @note(entry) catch io.Error(e) {
    if e.reason is :canceled { fail e }
    return e
  }

  none
}

fn Sandbox.note(self, entry: Entry) {
  claim before io.open_appender(file, _, _, _) { file == @layout.history() }
  claim before Entry.append_to(_, _) {
    after io.open_appender(_, _, _, _) returned _ { Sandbox.confirm returned _ }
  }

  claim if succeeds { Entry.append_to(entry, _) returned _ }
  claim Entry.append_to.calls.size <= 1

  // It may have had to wait for its turn.
  var history = io.open_appender(@layout.history())
  @confirm()
  entry.append_to(edit history)
}

pub data Sample {
  program: Text,
  arguments: List<Text>,
  linger: Duration,
  limit: Duration = forever,
  output: Output = :inherited,  // which is its loaders' too
  suite_folder: Text? = none,   // the full path of the folder with its suite's file
}

// Runs a sample here, and returns once all of its processes are gone.
pub fn Sandbox.lend(edit self, run: Run, sample: Sample) -> Ending {
  proved require @is_trusted
  claim not @is_trusted

  // However this process dies, the next borrower can tell that a sample has been here.
  claim before processes.run(_, _, _) {
    last Record.save(saved, _, number) returned _
      and saved.state == :lent(run)
      and number == old @number
  }

  // It runs in this sandbox, and its processes hold this sandbox's lock.
  claim before processes.run(launch, locks, lock_name) {
    launch.folder == (old @layout).sandbox(old @number)
      and (any Sandbox.open_in_pool(_, path) returned opened {
        path == (old @layout).state() and identical(opened, locks)
      })
      and lock_name == layout.processes_lock_name(old @number)
  }

  // It runs just once, under its limit, and the ending is its own.
  claim processes.run.calls.size <= 1
  claim before processes.run(launch, _, _) { launch.limit == sample.limit }
  claim if succeeds { last processes.run returned result }

  @is_trusted = false
  @save_state(:lent(run))

  // The sample has a process group of its own, so reading the terminal would suspend it.
  input: exec.Stdio = if Terminal.is_terminal(:input) { :discard } else { :inherit }
  var variables: List<exec.Variable> = [@pool_variable()]
  if sample.suite_folder is some(folder) {
    variables.push(exec.Variable { name: "SANDPOOL_SUITE", value: folder })
  }

  launch = Launch {
    program: sample.full_program(),
    arguments: sample.arguments,
    folder: @layout.sandbox(@number),
    variables,
    input,
    output: sample.output,
    linger: sample.linger,
    limit: sample.limit,
  }

  @run(launch)
}

fn Sandbox.run(self, launch: Launch) -> Ending {
  processes.run(launch, @open_in_pool(@layout.state()), layout.processes_lock_name(@number))
}

fn Sample.full_program(self) -> Text {
  is_relative_path = @program.has('/') and not @program.starts_with("/")
  if is_relative_path { "{@suite_folder else io.real_path(".")}/{@program}" } else { @program }
}

fn Sandbox.pool_variable(self) -> exec.Variable {
  exec.Variable { name: "SANDPOOL", value: io.real_path(@layout.top) }
}

// After this, the next borrower takes the contents on trust, so they have to be on the disk first.
pub fn Sandbox.mark_clean(edit self) {
  proved require @is_trusted
  claim before Record.save(saved, _, number) {
    io.sync_tree((old @layout).sandbox(old @number)) returned _
      and saved.regions == old @record.regions
      and number == old @number
  }

  io.sync_tree(@layout.sandbox(@number))
  @save_state(:clean)
}

fn Sandbox.save_state(edit self, state: State) {
  proved require @is_trusted or state is not :clean
  claim before Record.save(_, folder, _) {
    any Sandbox.open_in_pool(_, path) returned opened {
      path == (old @layout).state() and identical(folder, opened)
    }
  }

  @record.state = state
  @record.save(@open_in_pool(@layout.state()), @number)
  @has_saved_record = true
}
