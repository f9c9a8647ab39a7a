// The pool's rules under crashes, disk faults and simultaneous runs.
import sim
import tasks
import server/scenarios { CommandResult, power_loss, read_file, run_command, wait, write_file }
import ./main
import ./world { loads, pool_json, pristine }

fn with_one_sandbox(scene: fn()) {
  world.with_pool(main.main, () => {
    write_file("pool/pool.json", pool_json.replace(`"sandboxes": 2`, `"sandboxes": 1`))
    scene()
  })
}

fn expect_pristine(regions: [Str]) {
  options = regions.map(name => "-r {name}").join(" ")
  result = run_command("run --name witness --wait 1m {options} sample show")
  expect result.exit_code == 0 and result.stdout == pristine(regions)
}

test "whatever fails during a messy run, the next sample finds just its regions" with scenarios {
  set_time_limit(300s)
  with_one_sandbox(() => {
    expect_pristine(["alps", "rome"])
    _ = simulate(() => run_command("run -r alps -r oslo sample write=out write=alps/index"))
    expect_pristine(["alps", "oslo"])
    expect not run_command("report").stdout.contains("witness")
  })
}

test "a power cut after a run loses nothing that's trusted" with scenarios {
  with_one_sandbox(() => {
    _ = run_command("run -r alps sample {each("", "write=out", "remove=alps/index")}")
    loaded = loads()
    power_loss()
    expect_pristine(["alps"])
    expect loads() == loaded
  })
}

test "simultaneous samples never see each other's files" with scenarios {
  set_time_limit(300s)
  world.with_pool(main.main, () => {
    regions: [Str] = ["alps", "oslo", "alps", "rome"]
    results = simulate(only: [], () => tasks.map_index(4, at => {
      run_command("run -r {regions[at]} sample show write=z{at} sleep=3 show")
    }))

    for at, result in results {
      expected = pristine([regions[at]])
      expect result.exit_code == 0 and result.stdout == "{expected}{expected}z{at} junk\n"
    }
  })
}

test "simultaneous runs don't hide a cheap sandbox from each other" with scenarios {
  set_time_limit(300s)
  world.with_pool(main.main, () => {
    regions: [Str] = ["alps", "oslo"]
    for region in regions { expect_pristine([region]) }
    commands: [Str] = ["run -r oslo sample where", "status", "run -r alps sample where"]
    results = simulate(only: [], () => tasks.map_index(3, at => run_command(commands[at])))
    expect results[0] == CommandResult { stdout: "/here/pool/sandboxes/2\n" }
    expect results[2] == CommandResult { stdout: "/here/pool/sandboxes/1\n" }
    expect loads() == "alps oslo"
  })
}
