// A pool is a folder that holds pool.json, the sandboxes and what's known about them.
import io
import json
import system
import tasks
import ./config { BadFile, Config, Region }
import ./damage { Damage }
import ./identity { Identity, Lost }
import ./layout { Layout }
import ./occupants { Census }
import ./plan { Offer, Plan }
import ./processes { Interrupted }
import ./record { Record }
import ./sandbox { Attempt, Sandbox }

pub type Pool {
  pub readonly layout: Layout,
  pub readonly identity: Identity,
  pub readonly config: Config,
  suite_pid: Int?,             // the process that this one is a worker for
  held: List<io.Folder> = [],  // kept open, so that no other folder can come to have that identity
}

pub fn Pool.open(top: Path) -> Pool {
  layout = Layout { top }
  file = layout.config()
  folder = io.Folder.open_to_edit(top) catch e { fail io.error(file, e.reason) }
  declared = config.parse(io.read(file)) catch json.Error(cause) {
    fail BadFile { file: file.display(), cause }
  }

  if not folder.exists("state") { folder.make_folders("state") }
  state = io.Folder.open_to_read(layout.state())
  identity = Identity.of(folder, state)
  Pool { layout, identity, config: declared, suite_pid: none, held: [folder, state] }
}

// For a worker, whose suite has the pool open.
pub fn Pool.of_suite(top: Path, identity: Identity, declared: Config, suite_pid: Int) -> Pool {
  Pool { layout: Layout { top }, identity, config: declared, suite_pid }
}

pub data Sighting {
  number: Int,
  is_free: Bool,
  record: Record,
  is_trusted: Bool = false,  // whether it's free and needs no verifying
  holders: List<Int> = [],   // the processes that are working in it, if its borrower has died
}

// Says what each sandbox is doing right now.
pub fn Pool.look(self, patience: Duration = forever) -> List<Sighting> {
  _survey = @lock_survey(patience)
  var seen = List<Sighting>(), census = Census.new(@suite_pid)
  for number in 1..=@config.sandboxes {
    seen.push(match Sandbox.try_lock(@layout, @identity, number, edit census) {
      :free(free) => Sighting {
        number,
        is_free: true,
        record: free.record,
        is_trusted: free.is_trusted,
      }
      :busy(holders) => Sighting {
        number,
        is_free: false,
        record: record.read(@layout, number),
        holders,
      }
    })
  }

  seen
}

fn Pool.lock_survey(self, patience: Duration) -> io.Lock {
  @identity.confirm(@layout)
  io.lock(@layout.survey_lock(), patience) catch io.Error { reason: :busy, .. } {
    fail NoSandbox.held_up
  }
}

// The system can't wait for whichever of several locks comes first, so a run has to poll.
pub const poll_interval = 100ms

// Even a run that won't wait for a sandbox has to let other runs finish their surveys.
pub const survey_patience = 5s

pub type NoSandbox = all_busy | held_up | all_unusable

NoSandbox is Shown {
  fn text(self) -> LogLine {
    match self {
      :all_busy => "no sandbox is free"
      :held_up => "another sandpool is holding up the pool"
      :all_unusable => "no sandbox could be repaired"
    }
  }
}

// Locks the free sandbox that's cheapest to prepare. If none is free, it waits for up to `wait`.
// `passed_over` gets the number of each sandbox that can't be repaired.
pub fn Pool.borrow<E>(
  self,
  wanted: [Region],
  wait: Duration,
  passed_over: fn(Int) fails E,
) -> Sandbox {
  claim if succeeds { result.is_trusted and result.layout == @layout }

  // It's the winner of a survey of the whole pool, apart from those that couldn't be repaired.
  claim if succeeds {
    any Pool.lock_cheapest(surveyed, regions, _, _, _) returned some(chosen) {
      identical(surveyed, self) and regions == wanted and identical(chosen, result)
    }
  }

  claim before Pool.lock_cheapest(_, _, skipped, _, _) {
    every number in skipped {
      any recover(idle) failed _ { idle.number == number }
    }
  }

  // Whoever holds a lock may have been suspended.
  claim before io.lock(_, limit, _) { limit <= max(wait, survey_patience) }

  started = Clock.monotonic()
  var unusable = Set<Int>(), announced = Set<Int>()
  while unusable.size < @config.sandboxes {
    patience = max(what_is_left(wait, started), survey_patience)
    var holders = Holders()
    var chosen = @lock_cheapest(wanted, unusable, patience, edit holders) else {
      announce(holders, edit announced)
      time_left = what_is_left(wait, started)
      if time_left <= 0s { fail NoSandbox.all_busy }
      if tasks.sleep(min(poll_interval, time_left)) is not :woke { fail Interrupted {} }
      continue
    }

    if chosen.is_trusted { return chosen }

    // Verifying may cost it some regions, so it has to compete again afterward.
    Log.line("sandpool: verifying sandbox {chosen.number}, which wasn't left clean")
    _ = recover(edit chosen) catch e {
      if tasks.is_canceled() { fail Interrupted {} }
      if e is Lost(lost) { fail lost }
      Log.line("sandpool: passing over sandbox {chosen.number}, which can't be repaired: {e}")
      unusable.add(chosen.number)
      passed_over(chosen.number)
      continue
    }
  }

  fail NoSandbox.all_unusable
}

// The processes that are working in each sandbox whose borrower died, by the sandbox's number.
type Holders = Map<Int, List<Int>>

// A run speaks of each sandbox just once, however long it waits.
fn announce(holders: Holders, edit announced: Set<Int>) {
  for number, pids in holders {
    if announced.has(number) { continue }
    announced.add(number)
    Log.line("sandpool: {describe_hold(number, pids)}")
  }
}

pub fn describe_hold(number: Int, pids: [Int]) -> LogLine {
  noun = if pids.size == 1 { "process" } else { "processes" }
  ids = pids.map(pid => "{pid}").join(", ")
  "sandbox {number} is held by {noun} {system.unquoted_line(ids)}"
}

fn what_is_left(wait: Duration, started: MonotonicTime) -> Duration {
  min(wait, wait - (Clock.monotonic() - started))
}

// Its damaged regions aren't reloaded, since the next borrower may not want them.
fn recover(edit idle: Sandbox) -> Damage {
  found = idle.verify(none)
  idle.mark_clean()
  found
}

// Verifies a sandbox even if it was left clean. Returns none if it's busy.
pub fn Pool.verify(self, number: Int) -> Damage? {
  :free(locked) = @try_lock(number) else return none
  var idle = locked
  is_known_empty = idle.is_trusted and idle.record.regions.is_empty()
  if is_known_empty { Damage {} } else { recover(edit idle) }
}

fn Pool.try_lock(self, number: Int) -> Attempt {
  _survey = @lock_survey(forever)
  var census = Census.new(@suite_pid)
  Sandbox.try_lock(@layout, @identity, number, edit census)
}

spec fn Pool.cost(self, free: Sandbox, wanted: [Region]) -> Int {
  plan.declared_cost(free.record.regions, wanted, @config.regions)
}

type Candidate { sandbox: Sandbox, offer: Offer }

fn Pool.lock_cheapest(
  self,
  wanted: [Region],
  skipped: Set<Int>,
  patience: Duration,
  edit holders: Holders,
) -> Sandbox? {
  claim before Sandbox.try_lock(_, _, _, _) { io.lock(@layout.survey_lock()) returned _ }

  // Every sandbox is tried, and the result is one that was found free.
  claim if succeeds {
    every number in 1..=@config.sandboxes {
      skipped.has(number) or Sandbox.try_lock(@layout, @identity, number, _) returned _
    }
  }

  claim if succeeds and result is some(chosen) {
    1 <= chosen.number <= @config.sandboxes
      and chosen.layout == @layout
      and any Sandbox.try_lock(_, _, _, _) returned :free(free) { identical(free, chosen) }
  }

  // None that was found free is cheaper.
  claim if succeeds {
    every Sandbox.try_lock(_, _, _, _) returned tried {
      if tried is :free(free) {
        result is some(chosen) and @cost(chosen, wanted) <= @cost(free, wanted)
      }
    }
  }

  // Nobody tries a sandbox without the survey's lock, so nobody sees the best so far as busy.
  _survey = @lock_survey(patience)
  var best: Candidate? = none, census = Census.new(@suite_pid)
  for number in 1..=@config.sandboxes {
    invariant if best is some(leader) { leader.offer.seconds == @cost(leader.sandbox, wanted) }
    invariant every Sandbox.try_lock(_, _, _, _) returned tried {
      if tried is :free(found) {
        best is some(leader) and leader.offer.seconds <= @cost(found, wanted)
      }
    }

    if skipped.has(number) { continue }
    free = match Sandbox.try_lock(@layout, @identity, number, edit census) {
      :free(locked) => locked
      :busy(pids) => {
        if not pids.is_empty() { holders[number] = pids }
        continue
      }
    }

    offer = @offer(free, wanted)
    if best is some(rival) and rival.offer.beats(offer) { continue }
    best = Candidate { sandbox: free, offer }
  }

  winner = try take best
  take winner.sandbox
}

fn Pool.offer(self, free: Sandbox, wanted: [Region]) -> Offer {
  claim result.seconds == @cost(free, wanted)

  proof plan.plan_has_declared_cost(free.record.regions, wanted, @config.regions)
  changes = Plan.of(free.record.regions, wanted)
  Offer {
    number: free.number,
    seconds: changes.seconds(@config.regions),
    removals: changes.remove.size,
    needs_verifying: not free.is_trusted,
  }
}
