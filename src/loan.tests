// The pool's rules under crashes, disk faults and simultaneous runs.
import sim
import tasks
import server/scenarios {
  CommandResult, main_host, power_loss, read_file, run_command, start_command, wait, write_file,
}
import ./main
import ./world { loads, pool_json, pristine }

fn with_one_sandbox(scene: fn()) {
  world.with_pool(main.main, () => {
    write_file("pool/pool.json", pool_json.replace(`"sandboxes": 2`, `"sandboxes": 1`))
    scene()
  })
}

fn expect_pristine(regions: [Str]) {
  options = regions.map(name => "-r {name}").join(" ")
  result = run_command("run --name witness --wait 1m {options} sample show")
  expect result.exit_code == 0 and result.stdout == pristine(regions)
}

const messy_run = "run --name vandal -r alps -r oslo sample write=out write=alps/index"

// Returns the numbers in a sample's row of the report, from Runs to Missing.
fn counts_for(sample: Str) -> List<Int>? {
  report = run_command("report").stdout
  row = try report.lines().first_where(line => line.starts_with("{sample} "))
  row.words().filter_map(word => word.to_int())
}

// The next sample finds just its regions and isn't blamed, and the messy run counts at most once.
fn expect_recovery() {
  expect_pristine(["alps", "oslo"])
  expect counts_for("witness") is none
  if counts_for("vandal") is some(counts) { expect counts[0] == 1 }
}

fn try_messy_run(only: [sim.FaultKind] = sim.FaultKind.all, except: [sim.FaultKind] = []) {
  with_one_sandbox(() => {
    expect_pristine(["alps", "rome"])
    _ = simulate(only: only, except: except, () => run_command(messy_run))
    expect_recovery()
  })
}

// One search tries only about a thousand faults, so these three share the kinds between them.
test "whatever error a messy run meets, the next sample finds just its regions" with scenarios {
  set_time_limit(300s)
  try_messy_run(only: [:error])
}

test "whenever a messy run is killed, the next sample finds just its regions" with scenarios {
  set_time_limit(300s)
  try_messy_run(only: [:crash])
}

test "whatever else befalls a messy run, the next sample finds just its regions" with scenarios {
  set_time_limit(300s)
  try_messy_run(except: [:error, :crash])
}

// The mess is synced, so that a power cut can't clear it up.
fn abandon_a_mess() {
  borrower = start_command("{messy_run} sync sleep=3600")
  wait(10s)
  borrower.signal(:kill)
  wait(1s)
}

test "whatever fails in verifying an abandoned sandbox, its mess reaches nobody" with scenarios {
  set_time_limit(300s)
  with_one_sandbox(() => {
    abandon_a_mess()
    rescuer = simulate(() => run_command("run --name rescuer -r oslo sample show"))
    expect pristine(["oslo"]).starts_with(rescuer.stdout)
    expect_recovery()
  })
}

test "a kill or a power cut while it's verified doesn't change who is blamed" with scenarios {
  set_time_limit(300s)
  with_one_sandbox(() => {
    abandon_a_mess()
    _ = simulate(only: [:crash, :power_loss], () => run_command("verify"))
    expect_recovery()
    expect counts_for("vandal") == [1, 1, 1, 0, 1, 1, 0]
    expect loads() == "alps oslo alps"
  })
}

test "runs that wait together leave a held sandbox alone, and then take turns" with scenarios {
  set_time_limit(300s)
  with_one_sandbox(() => {
    abandon_a_mess()
    world.enter(9000, "pool/sandboxes/1")
    waiters = List.filled_by(3, _ => start_command("run -r oslo sample show"))
    wait(3s)
    expect read_file("pool/sandboxes/1/out") == "junk"
    expect waiters.all(waiter => waiter.stderr() == "sandpool: sandbox 1 is held by process 9000\n")

    world.end_process(9000)
    for waiter in waiters {
      expect waiter.wait_for_exit(1m) == 0 and waiter.stdout() == pristine(["oslo"])
    }

    expect counts_for("vandal") == [1, 1, 1, 0, 1, 1, 0]
  })
}

test "a power cut after a run loses nothing that's trusted" with scenarios {
  with_one_sandbox(() => {
    _ = run_command("run -r alps sample {each("", "write=out", "remove=alps/index")}")
    loaded = loads()
    power_loss()
    expect_pristine(["alps"])
    expect loads() == loaded
  })
}

test "simultaneous samples never see each other's files" with scenarios {
  set_time_limit(300s)
  world.with_pool(main.main, () => {
    regions: [Str] = ["alps", "oslo", "alps", "rome"]
    results = simulate(only: [], () => tasks.map_index(4, at => {
      run_command("run -r {regions[at]} sample show write=z{at} sleep=3 show")
    }))

    for at, result in results {
      expected = pristine([regions[at]])
      expect result.exit_code == 0 and result.stdout == "{expected}{expected}z{at} junk\n"
    }
  })
}

// This one is short, so that it's tried in many more orders.
test "two runs take turns in one sandbox" with scenarios {
  set_time_limit(300s)
  with_one_sandbox(() => {
    results = simulate(only: [], () => tasks.map_index(2, at => {
      run_command("run sample write=z{at} sleep=1 show")
    }))

    for at, result in results {
      expect result.exit_code == 0 and result.stdout == "z{at} junk\n"
    }
  })
}

test "simultaneous runs don't hide a cheap sandbox from each other" with scenarios {
  set_time_limit(300s)
  world.with_pool(main.main, () => {
    regions: [Str] = ["alps", "oslo"]
    for region in regions { expect_pristine([region]) }
    commands: [Str] = ["run -r oslo sample where", "status", "run -r alps sample where"]
    results = simulate(only: [], () => tasks.map_index(3, at => run_command(commands[at])))
    expect results[0] == CommandResult { stdout: "/here/pool/sandboxes/2\n" }
    expect results[2] == CommandResult { stdout: "/here/pool/sandboxes/1\n" }
    expect loads() == "alps oslo"
  })
}

// Stands in for main. It runs a sample with these steps, and prints all that it's told.
fn narrate() -> u8 {
  steps = Env.args().map(step => "{step}")
  sample = Sample { program: "sample", arguments: steps, linger: forever }
  request = Request { name: "told", sample, regions: ["alps"], wait: 0s }
  outcome = run_sample(Pool.open("pool"), request, news => Console.print("{news}")) catch e {
    return io.report(125, "{e}")
  }

  if outcome.is_messy is some(is_messy) {
    Console.print(if is_messy { "messy" } else { "tidy" })
  }

  outcome.ending.exit_code
}

test "a run's caller hears of its sandbox, and of a mess that can't be repaired" with scenarios {
  world.with_pool(narrate, () => {
    expect run_command("where").stdout == "borrowed\n/here/pool/sandboxes/1\ntidy\n"
    expect run_command("sync remove=alps/index write=/here/offline").stdout == "borrowed\nmessy\n"

    write_file("pool/sandboxes/1/remote/thesis", "years of work")
    write_file("pool/sandboxes/2/remote/thesis", "years of work")
    main_host().edit_disk(disk => disk.mount("pool/sandboxes/1/remote"))
    expect run_command("where").stdout == "passed_over(1)\nborrowed\n"
  })
}
