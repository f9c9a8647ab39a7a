// Removes what a sample left in a sandbox, without touching anything outside it.
import file_details
import io
import unix

const owner_rights = 0o700

// Removes `path` and everything in it, even from read-only folders, which some package managers
// make. Fails with :busy if something is mounted there.
pub fn erase(sandbox: io.Folder, path: Str) {
  // remove_tree stops at the mounts below a folder, but would empty one that it starts at.
  if is_mounted_folder(sandbox, path) { fail sandbox.error(path, :busy) }

  sandbox.remove_tree(path, durable: false) catch io.Error { reason: :denied, .. } {
    parent = if path.cut_last('/') is (above, some(_)) { above } else { "" }
    parent_mode = open_up(sandbox, parent)
    open_up_tree(sandbox, path)
    sandbox.remove_tree(path, durable: false)
    file_details.set_metadata(sandbox, parent, mode: parent_mode)
  }
}

// Gives the owner all rights to a folder, and returns the mode that it had.
fn open_up(top: io.Folder, path: Str) -> Int {
  found = file_details.metadata_in(top, path) else fail top.error(path, :missing)
  if (found.mode & owner_rights) != owner_rights {
    file_details.set_metadata(top, path, mode: found.mode | owner_rights)
  }

  found.mode
}

fn open_up_tree(sandbox: io.Folder, top: Str) {
  var pending: List<Text> = [top]
  while pending.pop() is some(path) {
    if sandbox.stat(path)?.kind != :folder { continue }
    if is_mounted_folder(sandbox, path) { fail sandbox.error(path, :busy) }

    _ = open_up(sandbox, path)
    for name in sandbox.list_names(path) { pending.push("{path}/{name}") }
  }
}

fn is_mounted_folder(sandbox: io.Folder, path: Str) -> Bool {
  found = sandbox.stat(path) else return false
  if found.kind is not :folder { return false }
  if found.device != file_details.metadata_of(sandbox).device { return true }

  // A bind mount has the same device. If this user can't open it, it can't be emptied either.
  folder = sandbox.subfolder(path) catch io.Error { reason: :denied, .. } { return false }
  mount_of(folder) != mount_of(sandbox)
}

// Returns none on a kernel that doesn't say.
fn mount_of(folder: io.Folder) -> Int? {
  match FileInfo.id_of(folder.handle) {
    :ok(identity) => identity.mount
    :unsupported => none
    :failed(reason) => fail folder.error("", reason)
  }
}
