// Runs all of a suite's samples, each as an ordinary run in a worker of its own.
import io
import json
import system
import tasks
import unix
import ./board { Change, Stage }
import ./config { BadFile, Region }
import ./crew { Crew }
import ./identity { Lost }
import ./listing { Listed }
import ./logs { Logs }
import ./order { Waiting }
import ./plan { Loaded }
import ./pool { NoSandbox, Pool, Sighting }
import ./processes
import ./results { Result }
import ./worker { Job }

pub data Request {
  file: Path,
  folder: Path,  // the one that the file is in
  logs: Path,
  jobs: Int,
  usual_limit: Duration,
}

// It's enough for a stubborn sample to be killed, and leaves time to print the results.
const time_for_workers = processes.grace + 2s

data Entrant { listed: Listed, wanted: List<Region> }

type Suite {
  pool: Pool,
  request: Request,
  full_folder: Text,
  samples: List<Entrant>,
  stages: List<Stage>,  // one for each sample
  logs: Logs,
  crew: Crew,
  unusable: Set<Int> = Set(),   // the sandboxes that a sample has failed to repair
  announced: Set<Int> = Set(),  // those that have been said to be held
  was_held_up: Bool = false,
}

// Returns the exit code.
pub fn run(take pool: Pool, request: Request) -> u8 {
  var suite = Suite.prepare(pool, request)
  suite.play()
  if tasks.is_canceled() { suite.stop() }

  given = suite.stages.map(stage => stage.result())
  names = suite.samples.map(sample => Text(sample.listed.name))
  tasks.uncanceled(forever, () => io.write_stdout(results.format(names, given)))
  if results.count_passed(given) == given.size { 0 } else { 1 }
}

// Checks all that can be checked before anything runs.
fn Suite.prepare(take pool: Pool, request: Request) -> Suite {
  listed = listing.parse(io.read(request.file)) catch json.Error(cause) {
    fail BadFile { file: request.file.display(), cause }
  }

  samples =
    listed.map(sample => Entrant { listed: sample, wanted: pool.config.select(sample.regions) })
  Suite {
    pool,
    request,
    full_folder: io.real_path(request.folder),
    samples,
    stages: List.filled(listed.size, Stage.waiting),
    logs: Logs.reserve(request.logs, listed.map(sample => Text(sample.name))),
    crew: Crew.new(),
  }
}

fn Suite.play(edit self) {
  while @stages.has(:waiting) or not @crew.is_empty() {
    if tasks.is_canceled() { break }
    if board.has_room(@stages, @request.jobs) { @start_next() }
    for news in @crew.wait(pool.poll_interval) {
      // The signal may have reached the worker too.
      if news.change is :worker_gone and tasks.is_canceled() { continue }
      if news.signal is some(number) and @stages[news.at] is :borrowing | :running {
        @note(news.at, "the sandpool that was running it was killed by signal {number}")
      }

      if news.change is :heard(:passed_over(number)) { @unusable.add(number) }
      @advance(news.at, news.change)
    }
  }
}

// A worker that goes without giving a result leaves its sample unfinished.
fn Suite.stop(edit self) {
  @crew.tell_to_stop()
  tasks.uncanceled(time_for_workers, () => {
    while not @crew.is_empty() and not tasks.is_canceled() {
      for news in @crew.wait(forever) {
        if news.change is :heard(_) { @advance(news.at, news.change) }
      }
    }
  })
}

fn Suite.start_next(edit self) {
  var waiting = List<Waiting>()
  for at, sample in @samples {
    if @stages[at] is :waiting { waiting.push(Waiting { at, wanted: sample.wanted }) }
  }

  if waiting.is_empty() { return }
  free = @survey() catch e {
    // Other trouble may pass, so it only costs one sample.
    for sample in waiting[..if e is Lost(_) { waiting.size } else { 1 }] {
      @give_up(sample.at, "{e}")
    }

    return
  }

  chosen = order.next(waiting, free, @pool.config.regions) else return

  // A signal only arrives at a wait, and the survey may have had none.
  if not tasks.yield_now() { return }
  @start(chosen.at) catch e { @give_up(chosen.at, "{e}") }
}

// Returns each set of regions that a free sandbox has. No sandbox stays locked.
fn Suite.survey(edit self) -> List<List<Loaded>> {
  sightings = look_quietly(@pool) catch NoSandbox(e) {
    if not @was_held_up { @note_for_waiting("{e}") }
    @was_held_up = true
    return []
  }

  // With none left to wait for, each sample has to fail as a run would.
  if @unusable.size == @pool.config.sandboxes { @unusable = Set() }

  var free = List<List<Loaded>>()
  for seen in sightings {
    if seen.is_trusted { _ = @unusable.swap_remove(seen.number) }
    if seen.is_free and not @unusable.has(seen.number) { free.push_unique(seen.record.regions) }
  }

  for seen in sightings {
    if free.is_empty() and not seen.holders.is_empty() and @announced.add(seen.number) {
      hold = pool.describe_hold(seen.number, seen.holders)
      @note_for_waiting(hold)
      Log.line("sandpool: {hold}")
    }
  }

  free
}

// A warning about a damaged record belongs in a sample's log, and its worker will give it there.
fn look_quietly(opened: Pool) -> List<Sighting> {
  with Log = Silence {} { opened.look(pool.survey_patience) }
}

type Silence {}

Silence is Log {
  fn line(self, _line: LogLine) {}
  fn record(self, _record: system.LogRecord) {}
  fn is_enabled(self, _level: system.LogLevel) -> Bool { false }
}

fn Suite.start(edit self, at: Size) {
  // Only a sample that's waiting gets a worker, and it's then no longer waiting.
  proved require at < @stages.size and @stages[at] is :waiting
  claim if succeeds { @stages[at] is :borrowing }

  sample = @samples[at].listed
  job = Job {
    pool: @pool.identity,
    config: @pool.config,
    suite_pid: Process.pid(),
    suite_folder: @full_folder,
    sample,
    usual_limit: @request.usual_limit,
  }

  @crew.start(at, job, @pool.layout.top, @request.logs, @logs.file_for(sample.name))
  @advance(at, :chosen)
}

// For a sample that's waiting, and can't be given a worker.
fn Suite.give_up(edit self, at: Size, reason: LogLine) {
  if tasks.is_canceled() { return }
  @note(at, reason)
  @advance(at, :chosen)
  @advance(at, :worker_gone)
}

fn Suite.note(edit self, at: Size, message: LogLine) {
  @logs.add(@samples[at].listed.name, message)
}

fn Suite.note_for_waiting(edit self, message: LogLine) {
  for at in 0..@stages.size {
    if @stages[at] is :waiting { @note(at, message) }
  }
}

fn Suite.advance(edit self, at: Size, change: Change) {
  // One sample's news changes no other's result.
  claim @stages.size == (old @stages).size
  claim every other in 0..@stages.size {
    @stages[other]
      == if other == at { (old @stages)[at].after(change) } else { (old @stages)[other] }
  }

  had_result = @stages[at] is :finished(_)
  @stages[at] = @stages[at].after(change)
  if @stages[at] is :finished(result) and not had_result {
    Log.line("{system.unquoted_line(results.line(@samples[at].listed.name, result))}")
  }
}
