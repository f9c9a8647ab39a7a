// A pool is a folder that holds pool.json, the sandboxes and what's known about them.
import io
import json
import tasks
import ./config { Config, Region }
import ./damage { Damage }
import ./layout { Layout }
import ./plan { Offer, Plan }
import ./processes { Interrupted }
import ./record { Record }
import ./sandbox { Sandbox }

pub type Pool { pub readonly layout: Layout, pub readonly config: Config }

data BadConfig { file: Text, cause: json.Error }

BadConfig is Shown {
  fn text(self) -> LogLine { "{@file}: {@cause}" }
}

pub fn Pool.open(top: Path) -> Pool {
  layout = Layout { top }
  file = layout.config()
  declared = config.parse(io.read(file)) catch json.Error(cause) {
    fail BadConfig { file: file.display(), cause }
  }

  io.make_folders(layout.state())
  Pool { layout, config: declared }
}

pub data Sighting { number: Int, is_free: Bool, record: Record }

// Says what each sandbox is doing right now.
pub fn Pool.look(self) -> List<Sighting> {
  _survey = io.lock(@layout.survey_lock())
  var seen = List<Sighting>()
  for number in 1..=@config.sandboxes {
    seen.push(match Sandbox.try_lock(@layout, number) {
      some(free) => Sighting { number, is_free: true, record: free.record }
      none => Sighting { number, is_free: false, record: record.read(@layout.record(number)) }
    })
  }

  seen
}

// The system can't wait for whichever of several locks comes first, so a run has to poll.
const poll_interval = 100ms

pub type NoSandbox = all_busy | all_unusable

NoSandbox is Shown {
  fn text(self) -> LogLine {
    match self {
      :all_busy => "no sandbox is free"
      :all_unusable => "no sandbox could be repaired"
    }
  }
}

// Locks the free sandbox that's cheapest to prepare. If none is free, it waits for up to `wait`.
pub fn Pool.borrow(self, wanted: [Region], wait: Duration) -> Sandbox {
  claim if succeeds { result.is_trusted }

  started = Clock.monotonic()
  var unusable = Set<Int>()
  while unusable.size < @config.sandboxes {
    var chosen = @lock_cheapest(wanted, unusable) else {
      time_left = wait - (Clock.monotonic() - started)
      if time_left <= 0s { fail NoSandbox.all_busy }
      if tasks.sleep(min(poll_interval, time_left)) is not :woke { fail Interrupted {} }
      continue
    }

    if chosen.is_trusted { return chosen }

    // Verifying may cost it some regions, so it has to compete again afterward.
    Log.line("sandpool: verifying sandbox {chosen.number}, which wasn't left clean")
    _ = recover(edit chosen) catch e {
      if tasks.is_canceled() { fail Interrupted {} }
      Log.line("sandpool: passing over sandbox {chosen.number}, which can't be repaired: {e}")
      unusable.add(chosen.number)
      continue
    }
  }

  fail NoSandbox.all_unusable
}

// Its damaged regions aren't reloaded, since the next borrower may not want them.
fn recover(edit idle: Sandbox) -> Damage {
  found = idle.verify(none)
  idle.mark_clean()
  found
}

// Verifies a sandbox even if it was left clean. Returns none if it's busy.
pub fn Pool.verify(self, number: Int) -> Damage? {
  var idle = try @try_lock(number)
  is_known_empty = idle.is_trusted and idle.record.regions.is_empty()
  if is_known_empty { Damage {} } else { recover(edit idle) }
}

fn Pool.try_lock(self, number: Int) -> Sandbox? {
  _survey = io.lock(@layout.survey_lock())
  Sandbox.try_lock(@layout, number)
}

fn Pool.lock_cheapest(self, wanted: [Region], skipped: Set<Int>) -> Sandbox? {
  // Nobody locks a sandbox without the survey's lock, so those that are found free stay free.
  _survey = io.lock(@layout.survey_lock())
  var offers = List<Offer>()
  for number in 1..=@config.sandboxes {
    if skipped.has(number) { continue }
    if Sandbox.try_lock(@layout, number) is some(free) { offers.push(@offer(free, wanted)) }
  }

  chosen = try plan.cheapest(offers)
  Sandbox.try_lock(@layout, chosen.number)
}

fn Pool.offer(self, free: Sandbox, wanted: [Region]) -> Offer {
  changes = Plan.of(free.record.regions, wanted)
  Offer {
    number: free.number,
    seconds: changes.seconds(@config.regions),
    removals: changes.remove.size,
    needs_verifying: not free.is_trusted,
  }
}
