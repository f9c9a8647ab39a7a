// A pool's path may come to lead elsewhere, so a sandpool knows its pool by its folders'
// identities.
import file_details
import io
import json { Json }
import ./layout { Layout }

// These numbers are reused once a folder is gone, unless somebody still has it open.
pub data FolderId { device: Int, inode: Int }

pub data Identity { top: FolderId, state: FolderId }

pub Identity is Json

pub fn Identity.of(top: io.Folder, state: io.Folder) -> Identity {
  Identity { top: FolderId.of_open(top), state: FolderId.of_open(state) }
}

fn FolderId.of_open(folder: io.Folder) -> FolderId {
  found = file_details.metadata_of(folder)
  FolderId { device: found.device, inode: found.inode }
}

fn FolderId.is_at(self, path: Path) -> Bool {
  claim if succeeds and result {
    any io.stat(asked) returned some(found) {
      asked == path and found.device == @device and found.inode == @inode
    }
  }

  // The path may now be a loop of links, or pass through a folder that's closed to this account.
  found = io.stat(path) catch io.Error { reason: :invalid | :denied, .. } { none }
  found is some(folder) and folder.device == @device and folder.inode == @inode
}

// Whoever meets this mustn't keep, clean or record anything more.
pub type Lost = pool(top: Text) | records(top: Text)

Lost is Shown {
  fn text(self) -> LogLine {
    match self {
      :pool(top) => "the pool at {top} has been moved, removed or replaced"
      :records(top) => "records have been removed from the pool at {top}"
    }
  }
}

// Fails unless the layout's paths still lead into this pool.
pub fn Identity.confirm(self, layout: Layout) {
  claim if succeeds {
    FolderId.is_at(@top, layout.top) returned true
      and FolderId.is_at(@state, layout.state()) returned true
  }

  if not @top.is_at(layout.top) { fail Lost.pool(layout.top.display()) }
  if not @state.is_at(layout.state()) { fail Lost.records(layout.top.display()) }
}
