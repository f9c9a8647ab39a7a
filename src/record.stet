// What's saved about a sandbox between runs.
import io
import json { Json }
import ./history { Run }
import ./layout
import ./plan { Loaded }

// A state other than `clean` is saved before the contents can change. So whoever locks a sandbox
// and finds one knows that its last borrower died.
pub type State = clean | changing | lent(Run)

pub data Record { state: State, regions: List<Loaded> }

pub Record is Json { is_saved = true }

// All that a sandbox holds can be loaded again, so a damaged record just vouches for nothing.
pub fn read(file: Path) -> Record {
  claim before io.read(path, _) { path == file }

  // It's only clean if the file says so, or if there's no file and so no region to trust.
  claim if succeeds and result.state is :clean {
    (last io.read returned saved and json.decode_saved<Record>(saved) returned result)
      or (result.regions.is_empty() and any io.read(_, _) failed e { e.reason is :missing })
  }

  saved = io.read(file) catch io.Error { reason: :missing, .. } {
    return Record { state: :clean, regions: [] }
  }

  json.decode_saved<Record>(saved) catch json.Error(e) {
    Log.line("sandpool: {file.display()} is damaged, so its sandbox will be emptied: {e}")
    Record { state: :changing, regions: [] }
  }
}

pub fn Record.save(self, state_folder: io.Folder, number: Int) {
  state_folder.save(layout.record_name(number), json.encode(self))
}
