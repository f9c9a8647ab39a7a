// Suites that want the same logs folder, on a simulated machine.
import sim
import tasks
import server/scenarios {
  CommandResult, HostProcess, read_file, run_command, start_command, wait, write_file,
}
import ./main
import ./world

// Each sample writes its suite's name to the file r, prints that, and waits for its suite's cue.
// The file is kept.
fn write_suite(suite: Str, names: [Str]) {
  samples = names.map(name => {
    steps = "\"trace={suite}\", \"put=r:{suite}\", \"show\", \"await=/here/{suite}.cue\""
    "\{\"name\": \"{name}\", \"command\": [\"sample\", {steps}], \"keep\": [\"r\"]}"
  })

  write_file("{suite}.json", "\{\"samples\": [{samples.join(", ")}]}")
}

test "a suite is refused while another has its logs folder and a sample's name" with scenarios {
  world.with_pool(main.main, () => {
    for suite in ["A", "B"] { write_suite(suite, ["route"]) }
    earlier = start_command("suite B.json")
    wait(5s)
    write_file("A.cue", "")
    expect run_command("suite A.json") == CommandResult {
      exit_code: 125,
      stderr: "sandpool: another suite with a sample named route is using the folder logs\n",
    }

    write_file("B.cue", "")
    expect earlier.wait_for_exit(1m) == 0 and read_file("trace") == "B\n"
    expect read_file("logs/route.log") == "r B\n" and read_file("logs/route.kept/r") == "B"
  })
}

type Name = route | search | tiles
type Fate = stays | ends | is_stopped | is_killed

table Spelling | option: Str          | folder: Str {
  usual        | ""                   | "home"
  in_full      | "--logs /here/home/" | "home"
  by_link      | "--logs latest"      | "home"
  elsewhere    | "--logs other"       | "other"
}

// Each suite has a pool of its own, and at least one sample.
data Plan { name: Name, others: [Name?; 2], logs: Spelling }

fn Plan.names(self) -> List<Str> {
  Name.all.filter(name => name == @name or @others.has(name)).map(name => name.name)
}

fn Plan.clashes_with(self, other: Plan) -> Bool {
  @logs.folder == other.logs.folder and @names().any(name => other.names().has(name))
}

// Returns the suite's command line.
fn Plan.write(self, suite: Str) -> Text {
  write_file("pool{suite}/pool.json", `{"sandboxes": 3, "regions": []}`)
  write_suite(suite, @names())
  "--pool pool{suite} suite {@logs.option} {suite}.json"
}

fn Plan.expect_outputs_of(self, suite: Str) {
  for name in @names() {
    expect read_file("{@logs.folder}/{name}.log") == "r {suite}\n"
    expect read_file("{@logs.folder}/{name}.kept/r") == suite
  }
}

// Both logs and latest lead to the folder home.
fn with_linked_logs(scene: fn()) {
  world.with_pool(main.main, () => {
    write_file("home/earlier.log", "")
    expect run_command("where link=logs link=latest", program: "sample").exit_code == 0
    scene()
  })
}

fn has_run(suite: Str) -> Bool { (read_file("trace") else "").lines().has(suite) }

test "a suite runs unless a running one clashes with it, and its outputs are its own" (
  plans: [(Plan, Fate); 4],
) with scenarios {
  with_linked_logs(() => {
    var running = List<(Text, Plan, HostProcess)>()
    for at, (plan, fate) in plans {
      suite = "s{at}"
      process = start_command(plan.write(suite))
      wait(2s)
      if running.any(((_, other, _)) => plan.clashes_with(other)) {
        expect process.exit_code() == 125 and process.stdout() == "" and not has_run(suite)
        continue
      }

      expect has_run(suite)
      match fate {
        :stays => running.push((suite, plan, process))
        :ends => finish(suite, plan, process)
        :is_stopped => process.signal(:term)
        :is_killed => process.signal(:kill)
      }

      wait(1s)
    }

    for (suite, plan, process) in running { finish(suite, plan, process) }
  })
}

fn finish(suite: Str, plan: Plan, process: HostProcess) {
  write_file("{suite}.cue", "")
  expect process.wait_for_exit(1m) == 0
  plan.expect_outputs_of(suite)
}

test "of two that start together, one runs, even beside a third that's refused" with scenarios {
  set_time_limit(300s)
  with_linked_logs(() => {
    _ = start_command(Plan { name: :tiles, others: [none, none], logs: :usual }.write("early"))
    wait(2s)
    plans = [
      Plan { name: :route, others: [:search, none], logs: :usual },
      Plan { name: :route, others: [:search, none], logs: :by_link },
      Plan { name: :route, others: [:search, :tiles], logs: :in_full },
    ]

    commands = List.filled_by(3, at => plans[at].write("s{at}"))
    (ended, _) = simulate(
      only: [],
      () => tasks.all(
        () => tasks.map_index(3, at => run_command(commands[at]).exit_code),
        () => {
          _ = tasks.sleep(5s)
          for at in 0..3 { write_file("s{at}.cue", "") }
        },
      ),
    )

    expect ended is [0, 125, 125] | [125, 0, 125]
    plans[0].expect_outputs_of(if ended[0] == 0 { "s0" } else { "s1" })
  })
}

test "wherever one is in starting, another that starts then isn't refused with it" with scenarios {
  operation = each(1..=30)
  is_doomed = each(false, true)
  with_linked_logs(() => {
    _ = start_command(Plan { name: :tiles, others: [none, none], logs: :usual }.write("early"))
    wait(2s)
    plan = Plan { name: :route, others: [:search, none], logs: :usual }
    first = Plan { ..plan, others: [:search, if is_doomed { :tiles } else { none }] }.write("s0")
    second = plan.write("s1")
    (_, paused) = sim.pause_at_file_operation(
      operation,
      1m,
      () => {
        _ = start_command(first)
        wait(5s)
      },
      _ => {
        _ = start_command(second)
        wait(1s)
      },
    )

    // A suite has its answer by the last of these operations.
    if is_doomed and operation == 30 { expect paused is none }
    if paused is none { return }
    expect has_run("s0") != has_run("s1") and not (is_doomed and has_run("s0"))
  })
}
