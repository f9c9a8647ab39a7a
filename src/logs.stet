// The folder where each of a suite's samples has a log.
import io
import sha256
import system
import tasks
import ./processes { Interrupted }

// For as long as this lasts, no other suite can use its samples' names in the folder.
pub type Logs { folder: Path, reservations: io.File, replaced: Set<Text> }

pub data NameInUse { sample: Text, folder: Text }

NameInUse is Shown {
  fn text(self) -> LogLine {
    "another suite with a sample named {@sample} is using the folder {@folder}"
  }
}

// A suite reserves a name by locking one byte of an empty file. So any number of names take one
// descriptor, and the system frees them however the suite ends.
pub fn Logs.reserve(folder: Path, samples: [Text]) -> Logs {
  io.make_folders(folder)
  reservations = io.open_to_write("{folder}/.sandpool.lock", durable: false)

  // Suites take turns, or each of two could be refused for a name that the other then gives up.
  while not set_lock(reservations, turn_byte, :exclusive) {
    if tasks.sleep(10ms) is not :woke { fail Interrupted {} }
  }

  for sample in samples {
    if not set_lock(reservations, byte_for(sample), :exclusive) {
      fail NameInUse { sample, folder: folder.display() }
    }
  }

  _ = set_lock(reservations, turn_byte, :unlock)
  Logs { folder, reservations, replaced: Set() }
}

const turn_byte = 0

// There are 2^60 of these, so two names don't get the same one by chance.
fn byte_for(sample: Str) -> Int {
  hash = sha256.sha256(sample).be64(0) else panic("a hash has 32 bytes")
  turn_byte + 1 + Int(hash >> 4)
}

// Returns false if another suite has that byte.
fn set_lock(file: io.File, at: Int, mode: system.Lock) -> Bool {
  match Disk.lock(file.handle, at, 1, mode) {
    :done => true
    :failed(:busy) => false
    :failed(reason) => fail file.error(reason)
  }
}

// Returns the file to append to. The first time for each sample, it removes any earlier log.
pub fn Logs.file_for(edit self, sample: Str) -> Path {
  name = "{sample}.log"
  file: Path = "{@folder}/{name}"
  if not @replaced.has(sample) {
    io.remove(file, durable: false)
    @replaced.add(sample)
  }

  file
}

// A message goes to standard error only if the log can't take it.
pub fn Logs.add(edit self, sample: Str, message: LogLine) {
  io.append_lines(@file_for(sample), "sandpool: {message}\n") catch e {
    if e.reason is :canceled { return }
    Log.line("sandpool: can't write the log of {sample}: {e}")
    Log.line("sandpool: {sample}: {message}")
  }
}
