// A pool is a folder that holds pool.json, the sandboxes and what's known about them.
import io
import json
import ./config { Config }
import ./layout { Layout }
import ./record { Record }
import ./sandbox { Sandbox }

pub type Pool { pub readonly layout: Layout, pub readonly config: Config }

data BadConfig { file: Text, cause: json.Error }

BadConfig is Shown {
  fn text(self) -> LogLine { "{@file}: {@cause}" }
}

pub fn Pool.open(top: Path) -> Pool {
  layout = Layout { top }
  file = layout.config()
  declared = config.parse(io.read(file)) catch json.Error(cause) {
    fail BadConfig { file: file.display(), cause }
  }

  io.make_folders(layout.state())
  Pool { layout, config: declared }
}

pub data Sighting { number: Int, is_free: Bool, record: Record }

// Says what each sandbox is doing right now.
pub fn Pool.look(self) -> List<Sighting> {
  _survey = io.lock(@layout.survey_lock())
  var seen = List<Sighting>()
  for number in 1..=@config.sandboxes {
    seen.push(match Sandbox.try_lock(@layout, number) {
      some(free) => Sighting { number, is_free: true, record: free.record }
      none => Sighting { number, is_free: false, record: record.read(@layout.record(number)) }
    })
  }

  seen
}
