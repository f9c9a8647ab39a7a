// A sandbox that this process has locked. The system releases the locks however their holders end,
// so none is ever stale.
import io
import ./layout { Layout }
import ./record { Record }

pub unique type Sandbox {
  layout: Layout,
  lock: io.Lock,
  pub readonly number: Int,
  pub readonly record: Record,
}

// Returns none if the sandbox has a borrower, or any process of its last borrower's is still alive.
pub fn Sandbox.try_lock(layout: Layout, number: Int) -> Sandbox? {
  lock = try lock_if_free(layout.borrower_lock(number))
  _ = try lock_if_free(layout.processes_lock(number))
  Sandbox { layout, lock, number, record: record.read(layout.record(number)) }
}

fn lock_if_free(path: Path) -> io.Lock? {
  io.lock(path, 0s) catch io.Error { reason: :busy, .. } { none }
}
