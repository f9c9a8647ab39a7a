// history.jsonl has a line for each run, which is added when its sandbox is verified.
import io
import json { Json }
import time
import ./manifest { Differences }

// What's known of a run when its sample starts. The costs are declared ones.
pub data Run {
  id: Text,
  sample: Text,
  from_scratch_seconds: Size,  // the cost of loading all of its regions
  preparation_seconds: Size,   // the cost of what it did load and remove
  preparing_ms: time.Milliseconds,
}

pub data Mess { added: Size = 0, changed: Size = 0, missing: Size = 0, example: Text? = none }

pub fn Mess.of(found: Differences) -> Mess {
  Mess {
    added: found.added.size,
    changed: found.changed.size,
    missing: found.missing.size,
    example: found.changed.first() else found.missing.first() else found.added.first(),
  }
}

pub fn Mess.is_empty(self) -> Bool { @added == 0 and @changed == 0 and @missing == 0 }

pub data Entry {
  run: Run,
  sandbox: Int,
  verified_at: Moment,
  verifying_ms: time.Milliseconds,
  exit_code: u8?,  // none if the run was abandoned
  left_processes: Bool = false,
  mess: Mess,
  reload_seconds: Size = 0,  // the declared cost of the regions that were reloaded on return
}

pub Entry is Json { is_saved = true }

pub fn Entry.append_to(self, edit history: io.Appender) {
  // A crash may have left part of a line.
  is_torn = history.size > 0 and history.file.read_exact(history.size - 1, 1) != ['\n']
  history.add("{if is_torn { "\n" } else { "" }}{json.encode(self)}\n")
  history.sync()
}

// Passes on each entry, and returns the number of lines that aren't one, as a crash can leave.
pub fn read(file: Path, handle: fn(Entry)) -> Int {
  opened = io.open(file) catch io.Error { reason: :missing, .. } { return 0 }

  // The lock keeps the end from being in the middle of a line that's still being written.
  opened.lock(shared: true)
  size = opened.size()
  opened.unlock()

  var damaged = 0
  opened.reader(max_bytes: size).each_line(line => {
    if line.utf8() is some(text) and json.try_decode<Entry>(text) is some(entry) {
      handle(entry)
    } else {
      damaged += 1
    }
  })

  damaged
}
