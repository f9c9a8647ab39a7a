// A pool is a folder that holds pool.json, the sandboxes and what's known about them.
import io
import json
import ./config { Config }

pub type Pool { top: Path, pub readonly config: Config }

data BadConfig { file: Text, cause: json.Error }

BadConfig is Shown {
  fn text(self) -> LogLine { "{@file}: {@cause}" }
}

pub fn Pool.open(top: Path) -> Pool {
  file: Path = "{top}/pool.json"
  declared = config.parse(io.read(file)) catch json.Error(cause) {
    fail BadConfig { file: file.display(), cause }
  }

  Pool { top, config: declared }
}
