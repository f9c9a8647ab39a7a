// What's saved about a sandbox between runs.
import io
import json { Json }
import ./history { Run }
import ./layout { Layout }
import ./plan { Loaded }

// A state other than `clean` is saved before the contents can change. So whoever locks a sandbox
// and finds one knows that its last borrower died.
pub type State = clean | changing | lent(Run)

pub data Record { state: State, regions: List<Loaded> }

pub Record is Json { is_saved = true }

// All that a sandbox holds can be loaded again, so a lost or damaged record just vouches for
// nothing.
pub fn read(layout: Layout, number: Int) -> Record {
  claim before io.read(path, _) { path == layout.record(number) }

  // It's only clean if the file says so, or if there's neither a file nor a sandbox yet.
  claim if succeeds and result.state is :clean {
    (last io.read returned saved and json.decode_saved<Record>(saved) returned result)
      or (result.regions.is_empty()
        and io.exists(layout.sandbox(number)) returned false
        and any io.read(_, _) failed e { e.reason is :missing })
  }

  file = layout.record(number)
  saved = io.read(file) catch io.Error { reason: :missing, .. } {
    return Record {
      state: if io.exists(layout.sandbox(number)) { :changing } else { :clean },
      regions: [],
    }
  }

  json.decode_saved<Record>(saved) catch json.Error(e) {
    Log.line("sandpool: {file.display()} is damaged, so its sandbox will be emptied: {e}")
    Record { state: :changing, regions: [] }
  }
}

pub fn Record.save(self, state_folder: io.Folder, number: Int) {
  state_folder.save(layout.record_name(number), json.encode(self))
}
