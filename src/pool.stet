// A pool is a folder that holds pool.json, the sandboxes and what's known about them.
import io
import json
import tasks
import ./config { Config, Region }
import ./layout { Layout }
import ./plan { Offer, Plan }
import ./record { Record }
import ./sandbox { Sandbox }

pub type Pool { pub readonly layout: Layout, pub readonly config: Config }

data BadConfig { file: Text, cause: json.Error }

BadConfig is Shown {
  fn text(self) -> LogLine { "{@file}: {@cause}" }
}

pub fn Pool.open(top: Path) -> Pool {
  layout = Layout { top }
  file = layout.config()
  declared = config.parse(io.read(file)) catch json.Error(cause) {
    fail BadConfig { file: file.display(), cause }
  }

  io.make_folders(layout.state())
  Pool { layout, config: declared }
}

pub data Sighting { number: Int, is_free: Bool, record: Record }

// Says what each sandbox is doing right now.
pub fn Pool.look(self) -> List<Sighting> {
  _survey = io.lock(@layout.survey_lock())
  var seen = List<Sighting>()
  for number in 1..=@config.sandboxes {
    seen.push(match Sandbox.try_lock(@layout, number) {
      some(free) => Sighting { number, is_free: true, record: free.record }
      none => Sighting { number, is_free: false, record: record.read(@layout.record(number)) }
    })
  }

  seen
}

// The system can't wait for whichever of several locks comes first, so a run has to poll.
const poll_interval = 100ms

pub data NoneFree {}

NoneFree is Shown {
  fn text(self) -> LogLine { "no sandbox is free" }
}

// Locks the free sandbox that's cheapest to prepare. If none is free, it waits for up to `wait`.
pub fn Pool.borrow(self, wanted: [Region], wait: Duration) -> Sandbox {
  started = Clock.monotonic()
  loop {
    if @lock_cheapest(wanted) is some(sandbox) { return sandbox }

    time_left = wait - (Clock.monotonic() - started)
    if time_left <= 0s { fail NoneFree {} }
    _ = tasks.sleep(min(poll_interval, time_left))
  }
}

fn Pool.lock_cheapest(self, wanted: [Region]) -> Sandbox? {
  // Nobody locks a sandbox without the survey's lock, so those that are found free stay free.
  _survey = io.lock(@layout.survey_lock())
  var offers = List<Offer>()
  for number in 1..=@config.sandboxes {
    if Sandbox.try_lock(@layout, number) is some(free) { offers.push(@offer(free, wanted)) }
  }

  chosen = try plan.cheapest(offers)
  Sandbox.try_lock(@layout, chosen.number)
}

fn Pool.offer(self, free: Sandbox, wanted: [Region]) -> Offer {
  changes = Plan.of(free.record.regions, wanted)
  Offer {
    number: free.number,
    seconds: changes.seconds(@config.regions),
    removals: changes.remove.size,
    is_abandoned: free.record.state is not :clean,
  }
}
