// Where things are in a pool's folder. Nothing of the pool's own is inside a sandbox, where a
// sample would be likely to disturb it.

pub data Layout { top: Path }

pub fn Layout.config(self) -> Path { "{@top}/pool.json" }
pub fn Layout.history(self) -> Path { "{@top}/history.jsonl" }
pub fn Layout.sandboxes(self) -> Path { "{@top}/sandboxes" }
pub fn Layout.sandbox(self, number: Int) -> Path { "{@top}/sandboxes/{number}" }
pub fn Layout.state(self) -> Path { "{@top}/state" }
pub fn Layout.record(self, number: Int) -> Path { "{@state()}/{record_name(number)}" }

pub fn Layout.manifest(self, number: Int, region: Str) -> Path {
  "{@state()}/{manifests_name(number)}/{region}"
}

// These are in the state folder.
pub fn record_name(number: Int) -> Text { "{number}.json" }
pub fn processes_lock_name(number: Int) -> Text { "{number}.processes.lock" }
pub fn manifests_name(number: Int) -> Text { "{number}.manifests" }

// Held while sandboxes are tried, so that one run's tries don't make a sandbox look busy to
// another.
pub fn Layout.survey_lock(self) -> Path { "{@top}/state/survey.lock" }

// Held by the sandpool that has borrowed the sandbox.
pub fn Layout.borrower_lock(self, number: Int) -> Path { "{@top}/state/{number}.borrower.lock" }

// Held by the processes that the borrower has started, which may outlive it.
pub fn Layout.processes_lock(self, number: Int) -> Path {
  "{@state()}/{processes_lock_name(number)}"
}
