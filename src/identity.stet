// A pool's path may come to lead elsewhere, so a sandpool knows its pool by the folder's identity.
import file_details
import io
import json { Json }
import ./layout { Layout }

// These numbers are reused once a folder is gone, unless somebody still has it open.
pub data Identity { device: Int, inode: Int }

pub Identity is Json

pub fn Identity.of(folder: io.Folder) -> Identity {
  found = file_details.metadata_of(folder)
  Identity { device: found.device, inode: found.inode }
}

// Whoever meets this mustn't keep, clean or record anything more.
pub type Lost = pool(top: Text)

Lost is Shown {
  fn text(self) -> LogLine {
    match self {
      :pool(top) => "the pool at {top} has been moved, removed or replaced"
    }
  }
}

// Fails unless the layout's paths still lead into this pool.
pub fn Identity.confirm(self, layout: Layout) {
  claim if succeeds {
    any io.stat(path) returned some(found) {
      path == layout.top and found.device == @device and found.inode == @inode
    }
  }

  // The path may now be a loop of links, or pass through a folder that's closed to this account.
  found = io.stat(layout.top) catch io.Error { reason: :invalid | :denied, .. } { none }
  if found.map(top => Identity { device: top.device, inode: top.inode }) != self {
    fail Lost.pool(layout.top.display())
  }
}
