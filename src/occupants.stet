// Finds the processes that have their working folder in a sandbox, by looking in /proc.
import file_trees
import io
import unix
import ./layout { Layout }

// A machine that keeps starting processes may never give a listing with nothing new in it.
const max_listings = 20

// Linux can't tell the path of a working folder if it's longer than this.
const max_path_bytes = 4095

// Where each process was working when it was first seen. It serves for one look over the pool, so
// that the machine's processes aren't all examined again for each sandbox.
pub type Census { folders: Map<Int, WorkingFolder>, left_out: Int? }

// A worker leaves out its suite, or the suite could keep offering it a sandbox that it finds held.
pub fn Census.new(left_out: Int? = none) -> Census { Census { folders: Map(), left_out } }

// Returns the ids of the processes that are working in a sandbox, leaving out this one and those
// that this account can't see.
pub fn Census.working_in(edit self, layout: Layout, number: Int) -> List<Int> {
  // A sample may have left a link in the sandbox's place, so its own name isn't resolved.
  parent = io.real_path(layout.sandboxes()) catch io.Error { reason: :missing, .. } { return [] }
  top = "{parent}/{number}/"

  // A process may start another and end before it's looked at, so one listing isn't enough.
  for _ in 0..max_listings {
    has_newcomers = @add_newcomers()
    var pids = List<Int>()
    for pid, folder in @folders {
      is_inside = match folder {
        :at(path) => "{path}/".starts_with(top)
        :too_deep => goes_too_deep(layout, number, top)
        :hidden | :gone => false
      }

      if is_inside { pids.push(pid) }
    }

    if not has_newcomers or not pids.is_empty() { return pids.sorted() }
  }

  []
}

// Returns whether there were any.
fn Census.add_newcomers(edit self) -> Bool {
  listed = ids_in("/proc") catch io.Error { reason: :missing, .. } { return false }
  own_pid = Process.pid()
  newcomers = listed.filter(pid => pid != own_pid and @left_out != pid and not @folders.has(pid))
  for pid in newcomers { @folders[pid] = working_folder(pid) }
  not newcomers.is_empty()
}

fn ids_in(folder: Path) -> List<Int> { io.list_names(folder).filter_map(name => name.to_int()) }

type WorkingFolder =
  | at(path: Text)
  | too_deep
  | hidden  // from this account
  | gone    // The thread has ended, or its folder has been removed or has gone stale.

fn working_folder(pid: Int) -> WorkingFolder {
  first = folder_of_thread("/proc/{pid}")
  if first is not :gone { return first }

  // Its first thread may have ended before the others.
  threads = ids_in("/proc/{pid}/task") catch io.Error { reason: :missing | :denied | :other, .. } {
    return :gone
  }

  for thread in threads {
    other = folder_of_thread("/proc/{pid}/task/{thread}")
    if other is not :gone { return other }
  }

  :gone
}

// `thread` is a thread's folder in /proc.
fn folder_of_thread(thread: Path) -> WorkingFolder {
  found = follow("{thread}/cwd")

  // A thread that has ended looks the same, but has lost its root too.
  if found is :too_deep and follow("{thread}/root") is not :at(_) { :gone } else { found }
}

fn follow(link: Path) -> WorkingFolder {
  FileInfo.forget_causes()
  path = io.real_path(link.any_links()) catch e {
    return match e.reason {
      // It's Stet that refuses, and not the system, if it can't tell where a link leads.
      :denied => if FileInfo.take_cause(:denied) is none { :too_deep } else { :hidden }
      :missing | :other => :gone
      else => fail e
    }
  }

  :at(path)
}

// Whether the sandbox, whose full path is `top`, may have a folder that's too deep to have a path.
fn goes_too_deep(layout: Layout, number: Int, top: Str) -> Bool {
  room = max_path_bytes - top.size
  parent = io.Folder.open_to_read(layout.sandboxes())
  if parent.stat("{number}")?.kind != :folder { return false }

  var is_possible = false
  file_trees.walk_in(parent.subfolder("{number}"), entry => {
    is_possible = match entry.event {
      :found(kind) => kind is :folder and entry.relative_path.size > room
      :leaving(..) => false
      :failed(_) => true
    }

    if is_possible { :stop } else { :enter }
  }) catch io.Error { reason: :denied, .. } {
    return true
  }

  is_possible
}
