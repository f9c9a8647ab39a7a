// Removes what a sample left in a sandbox, without touching anything outside it.
import file_details
import io
import unix

const owner_rights = 0o700

// Removes `path` and everything in it, even from read-only folders, which some package managers
// make. Fails with :busy if something is mounted there.
pub fn erase(sandbox: io.Folder, path: Str) {
  // remove_tree stops at the mounts below where it starts, but not at one that it starts in.
  parent = if path.cut_last('/') is (above, some(_)) { above } else { "" }
  fail_if_mounted(sandbox, parent)
  fail_if_mounted(sandbox, path)

  sandbox.remove_tree(path, durable: false) catch io.Error { reason: :denied, .. } {
    parent_mode = open_up(sandbox, parent)
    open_up_tree(sandbox, path)
    sandbox.remove_tree(path, durable: false)
    file_details.set_metadata(sandbox, parent, mode: parent_mode)
  }
}

// Gives the owner all rights to a folder, and returns the mode that it had.
fn open_up(top: io.Folder, path: Str) -> Int {
  found = file_details.metadata_in(top, path) else fail top.error(path, :missing)
  if (found.mode & owner_rights) != owner_rights {
    file_details.set_metadata(top, path, mode: found.mode | owner_rights)
  }

  found.mode
}

fn open_up_tree(sandbox: io.Folder, top: Str) {
  var pending: List<Text> = [top]
  while pending.pop() is some(path) {
    if sandbox.stat(path)?.kind != :folder { continue }
    fail_if_mounted(sandbox, path)
    _ = open_up(sandbox, path)
    for name in sandbox.list_names(path) { pending.push("{path}/{name}") }
  }
}

// Fails with :busy if `path` is a folder on another mount than `top`.
pub fn fail_if_mounted(top: io.Folder, path: Str) {
  found = top.stat(path) else return
  if path.is_empty() or found.kind is not :folder { return }
  if found.device != top.stat()?.device { fail top.error(path, :busy) }

  // A bind mount has the same device. If this user can't open it, it can't be emptied either.
  folder = top.subfolder(path) catch io.Error { reason: :denied, .. } { return }
  if mount_of(folder) != mount_of(top) { fail top.error(path, :busy) }
}

// Returns none on a kernel that doesn't say.
fn mount_of(folder: io.Folder) -> Int? {
  match FileInfo.id_of(folder.handle) {
    :ok(identity) => identity.mount
    :unsupported => none
    :failed(reason) => fail folder.error("", reason)
  }
}
