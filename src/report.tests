import ./history { Mess, Run }

fn tidy(id: Int, sample: Str, from_scratch_seconds: Size, preparation_seconds: Size) -> Entry {
  Entry {
    run: Run { id: "{id}", sample, from_scratch_seconds, preparation_seconds, preparing_ms: 900ms },
    sandbox: 1,
    verified_at: Moment.epoch(),
    verifying_ms: 100ms,
    exit_code: 0,
    mess: Mess {},
  }
}

fn report_of(entries: [Entry]) -> Report {
  var report = Report.new()
  for entry in entries { report.add(entry) }
  report
}

test "the report gives the time saved, and the untidy samples from the costliest down" {
  report = report_of([
    tidy(1, "clean", 4000, 4000),
    Entry { ..tidy(2, "litter", 4000, 0), mess: Mess { added: 2, example: "out" } },
    tidy(3, "vandal", 4000, 21),
    Entry {
      ..tidy(4, "vandal", 4000, 0),
      mess: Mess { changed: 1, missing: 3, example: "alps/index" },
      reload_seconds: 90,
    },
    Entry { ..tidy(5, "server", 0, 0), left_processes: true },
    Entry { ..tidy(6, "killed", 0, 0), exit_code: none },
  ])
  expect report.format().lines() == [
    "Runs                                             6",
    "Loading every run from scratch             4:26:40",
    "  less loading and removing what differed  1:07:01",
    "  less reloading after damage              0:01:30",
    "Loading time saved, by declared costs      3:18:09",
    "Measured time preparing and verifying      0:00:06",
    "",
    "Sample  Runs  Messy  Abandoned  Outlived  Added  Changed  Missing  Reloading  Example",
    "vandal     2      1          0         0      0        1        3    0:01:30  alps/index",
    "litter     1      1          0         0      2        0        0    0:00:00  out",
    "server     1      1          0         1      0        0        0    0:00:00  -",
    "killed     1      0          1         0      0        0        0    0:00:00  -",
  ]
}

test "a run that was verified twice counts as it was first seen" {
  first = Entry { ..tidy(1, "a", 10, 5), mess: Mess { added: 2 } }
  again = Entry { ..first, exit_code: none, mess: Mess { added: 1 } }
  expect report_of([first, again]).format() == report_of([first]).format()
}

test "a loss is shown as one" {
  expect report_of([tidy(1, "a", 20, 50)]).format().contains("-0:00:30")
}

test "any history can be reported" (entries: List<Entry>) {
  expect report_of(entries).format().starts_with("Runs")
}

// Reads a time such as 1:07:01 from a line of the report.
fn seconds_in(line: Str) -> Int {
  clock = line.words().first_where(word => word.has(':')) else panic("no time in {line}")
  [hours, minutes, seconds] = clock.split(':').filter_map(part => part.to_int()) else panic("odd")
  hours * 3600 + minutes * 60 + seconds
}

type Name = route | search | tiles
data Drawn { id: u8, name: Name, exit_code: u8?, is_messy: Bool, reload_seconds: u32 }

test "the Reloading column adds up to its total, whatever the runs did" (runs: List<Drawn>) {
  entries = runs.map(run => Entry {
    ..tidy(run.id, run.name.name, 0, 0),
    exit_code: run.exit_code,
    mess: Mess { added: if run.is_messy { 1 } else { 0 } },
    reload_seconds: run.reload_seconds,
  })

  lines = report_of(entries).format().lines()
  expect lines[8..].sum(row => seconds_in(row)) == seconds_in(lines[3])
}
