// Adds up the history: the loading time that the pool has saved, and which samples leave a mess.
import unicode
import ./history { Entry }

// The sums are wide enough for any numbers that a history can hold.
pub data SampleTotals {
  runs: Int = 0,
  messy_runs: Int = 0,
  abandoned_runs: Int = 0,
  runs_leaving_processes: Int = 0,
  added: i128 = 0,
  changed: i128 = 0,
  missing: i128 = 0,
  reload_seconds: i128 = 0,
  latest_example: Text? = none,
}

pub data Times {
  from_scratch_seconds: i128 = 0,
  preparation_seconds: i128 = 0,
  reload_seconds: i128 = 0,
  measured: Duration = 0s,
}

pub type Report {
  run_ids: Set<Text>,
  times: Times,
  samples: Map<Text, SampleTotals>,
  counted: ProofOnly<List<Entry>> = proof_only([]),
}
  // Each run is counted once.
  claim every id: Text {
    @counted.count(entry => entry.run.id == id) == if @run_ids.has(id) { 1 } else { 0 }
  }
  claim @run_ids.size == @counted.size
  // The times are the sums over those runs.
  claim @times.from_scratch_seconds == @counted.sum(entry => entry.run.from_scratch_seconds)
  claim @times.preparation_seconds == @counted.sum(entry => entry.run.preparation_seconds)
  claim @times.reload_seconds == @counted.sum(entry => entry.reload_seconds)
  // A sample's row adds up its own runs, and nobody else's.
  claim every sample: Text {
    is_row_of(
      @samples.get(sample) else SampleTotals {},
      @counted.filter(entry => entry.run.sample == sample),
    )
  }

spec fn is_row_of(row: SampleTotals, runs: [Entry]) -> Bool {
  row.runs == runs.size
    and row.messy_runs == runs.count(
      run => run.mess.added + run.mess.changed + run.mess.missing > 0 or run.left_processes
    )
    and row.abandoned_runs == runs.count(run => run.exit_code is none)
    and row.runs_leaving_processes == runs.count(run => run.left_processes)
    and row.added == runs.sum(run => run.mess.added)
    and row.changed == runs.sum(run => run.mess.changed)
    and row.missing == runs.sum(run => run.mess.missing)
    and row.reload_seconds == runs.sum(run => run.reload_seconds)
}

pub fn Report.new() -> Report {
  claim result.counted.is_empty()

  Report { run_ids: Set(), times: Times {}, samples: Map() }
}

// A run has a second entry if its repair was cut short. Only the first saw all of its mess.
pub fn Report.add(edit self, entry: Entry) {
  // A run counts once, and only against its own sample.
  claim @counted
    == if (old @run_ids).has(entry.run.id) { old @counted } else { old @counted + [entry] }
  claim @run_ids.has(entry.run.id)
  claim every id: Text {
    if (old @run_ids).has(id) { @run_ids.has(id) }
  }

  claim if (old @run_ids).has(entry.run.id) { @times == old @times and @samples == old @samples }
  claim every other: Text {
    if other != entry.run.sample { @samples.get(other) == (old @samples).get(other) }
  }

  if not @run_ids.add(entry.run.id) { return }
  @counted = proof_only(@counted + [entry])
  @times.add(entry)
  @samples.get_or_insert(entry.run.sample, SampleTotals {}).add(entry)
}

fn Times.add(edit self, entry: Entry) {
  @from_scratch_seconds += entry.run.from_scratch_seconds
  @preparation_seconds += entry.run.preparation_seconds
  @reload_seconds += entry.reload_seconds
  @measured += entry.run.preparing_ms + entry.verifying_ms
}

// This is negative if removals and reloads have cost more than reuse has gained.
fn Report.saved_seconds(self) -> i128 {
  claim result == @counted.sum(
    entry => entry.run.from_scratch_seconds - entry.run.preparation_seconds - entry.reload_seconds
  )

  @times.from_scratch_seconds - @times.preparation_seconds - @times.reload_seconds
}

fn SampleTotals.add(edit self, entry: Entry) {
  @runs += 1
  if not entry.mess.is_empty() or entry.left_processes { @messy_runs += 1 }
  if entry.exit_code is none { @abandoned_runs += 1 }
  if entry.left_processes { @runs_leaving_processes += 1 }
  @added += entry.mess.added
  @changed += entry.mess.changed
  @missing += entry.mess.missing
  @reload_seconds += entry.reload_seconds
  if entry.mess.example is some(path) { @latest_example = path }
}

// A run can cost a reload without leaving a mess, as when it changes a loaded file and keeps it.
fn SampleTotals.needs_row(self) -> Bool {
  @messy_runs > 0 or @abandoned_runs > 0 or @reload_seconds > 0
}

pub fn Report.format(self) -> Text { "{@format_times()}\n{@format_messes()}" }

fn Report.format_times(self) -> Text {
  rows: List<List<Text>> = [
    ["Runs", "{@run_ids.size}"],
    ["Loading every run from scratch", clock_time(@times.from_scratch_seconds)],
    ["  less loading and removing what differed", clock_time(@times.preparation_seconds)],
    ["  less reloading after damage", clock_time(@times.reload_seconds)],
    ["Loading time saved, by declared costs", clock_time(@saved_seconds())],
    ["Measured time preparing and verifying", clock_time(@times.measured.seconds())],
  ]
  unicode.format_table(rows, [:left, :right])
}

// The costliest sample comes first.
fn Report.format_messes(self) -> Text {
  var untidy = @samples.entry_list()
  untidy.retain(sample => sample.value.needs_row())
  if untidy.is_empty() { return "No sample has left a mess.\n" }
  untidy.sort_by(sample => (-sample.value.reload_seconds, -sample.value.messy_runs, sample.key[..]))

  header = "Sample Runs Messy Abandoned Outlived Added Changed Missing Reloading Example"
  var rows: List<List<Text>> = [header.words().map(word => copy word)]
  for sample in untidy {
    totals = sample.value
    rows.push([
      sample.key,
      "{totals.runs}",
      "{totals.messy_runs}",
      "{totals.abandoned_runs}",
      "{totals.runs_leaving_processes}",
      "{totals.added}",
      "{totals.changed}",
      "{totals.missing}",
      clock_time(totals.reload_seconds),
      totals.latest_example else "-",
    ])
  }

  unicode.format_table(rows, [
    :left,
    :right,
    :right,
    :right,
    :right,
    :right,
    :right,
    :right,
    :right,
  ])
}

fn clock_time(seconds: i128) -> Text {
  sign = if seconds < 0 { "-" } else { "" }
  length = max(seconds, -seconds)
  "{sign}{length / 3600}:{Int(length / 60 % 60).zero_pad(2)}:{Int(length % 60).zero_pad(2)}"
}
