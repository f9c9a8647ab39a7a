// The folder where each of a suite's samples has a log.
import io

pub type Logs { folder: Path, replaced: Set<Text> }

pub fn Logs.create(folder: Path) -> Logs {
  io.make_folders(folder)
  Logs { folder, replaced: Set() }
}

// Returns the file to append to. The first time for each sample, it removes any earlier log.
pub fn Logs.file_for(edit self, sample: Str) -> Path {
  name = "{sample}.log"
  file: Path = "{@folder}/{name}"
  if not @replaced.has(sample) {
    io.remove(file, durable: false)
    @replaced.add(sample)
  }

  file
}

// A message goes to standard error only if the log can't take it.
pub fn Logs.add(edit self, sample: Str, message: LogLine) {
  io.append_lines(@file_for(sample), "sandpool: {message}\n") catch e {
    if e.reason is :canceled { return }
    Log.line("sandpool: can't write the log of {sample}: {e}")
    Log.line("sandpool: {sample}: {message}")
  }
}
