// Examines what is in a sandbox. A sample may have left anything there, so no link is followed, and
// only regular files are opened.
import cores
import file_details
import file_trees
import io
import sha256 { Sha256 }
import system
import unix
import ./manifest { Item, Manifest }

// Describes the region's folder `name` and everything in it.
pub fn describe(sandbox: io.Folder, name: Str) -> Manifest {
  found = scan(sandbox, name, (_, _) => true)
  if not found.items.has(name) { fail sandbox.error(name, :missing) }
  for path, item in found.items {
    if item is :unread { fail sandbox.error(path, :denied) }
  }

  found
}

// Like `describe`, but doesn't look into what's plainly not as expected, which could be huge.
pub fn examine(sandbox: io.Folder, name: Str, expected: Manifest) -> Manifest {
  scan(sandbox, name, (path, metadata) => {
    expected.items.get(path) is some(item) and could_be(item, metadata)
  })
}

fn could_be(item: Item, metadata: unix.Metadata) -> Bool {
  match item {
    :sole_file(_, size, _) | :file(_, size, _) => metadata.kind is :file and metadata.size == size
    :folder(_) => metadata.kind is :folder
    :link(_) | :node(..) | :special => metadata.kind is not :file | :folder
    :unread => false
  }
}

data UnhashedFile { path: Text, mode: Int, size: Int, names: Int }

fn scan(sandbox: io.Folder, name: Str, should_read: fn(Str, unix.Metadata) -> Bool) -> Manifest {
  var items = Map<Text, Item>(), files = List<UnhashedFile>()
  top = file_details.metadata_in(sandbox, name) else return Manifest {}
  items[name] = :unread
  if top.kind is not :folder { return Manifest { items } }

  items[name] = :folder(top.mode)
  file_trees.walk_in(sandbox.subfolder(name), entry => {
    path = "{name}/{system.decode_file_name(entry.relative_path)}"
    match entry.event {
      :found(_) => {}
      :leaving(..) => return :skip
      :failed(:denied) => {
        items[path] = :unread
        return :skip
      }
      :failed(reason) => fail file_trees.error_at(entry, reason)
    }

    items[path] = :unread
    metadata = file_trees.metadata_of(entry) catch io.Error { reason: :denied, .. } { return :skip }
    found = metadata else fail file_trees.error_at(entry, :changed)
    if not should_read(path, found) { return :skip }

    match found.kind {
      :folder => items[path] = :folder(found.mode)
      :file =>
        files.push(UnhashedFile { path, mode: found.mode, size: found.size, names: found.links })
      :link => items[path] = :link(file_trees.link_target_of(entry))
      :pipe => items[path] = :node(:pipe, found.mode)
      :socket => items[path] = :node(:socket, found.mode)
      :char_device => items[path] = :node(:char_device, found.mode)
      :block_device => items[path] = :node(:block_device, found.mode)
      :unknown => items[path] = :special
    }

    :enter
  }) catch io.Error { reason: :denied, .. } {
    items[name] = :unread
  }

  for at, item in cores.map(files, file => hash(sandbox, file)) { items[files[at].path] = item }
  Manifest { items }
}

fn hash(sandbox: io.Folder, file: UnhashedFile) -> Item {
  opened = sandbox.open(file.path) catch io.Error { reason: :denied, .. } { return :unread }
  var hasher = Sha256.new()
  opened.read_with(chunk => hasher.add(chunk))
  sha256 = hasher.digest()
  if file.names > 1 {
    :file(file.mode, file.size, sha256)
  } else {
    :sole_file(file.mode, file.size, sha256)
  }
}
