// These tests run the real main on a simulated machine.
import json
import server/scenarios {
  CommandResult, read_file, main_host, remove_file, run_command, start_command, wait, write_file,
}
import ./history { Entry, Mess }
import ./world { loads, pool_json, pristine }

fn with_pool(scene: fn()) { world.with_pool(main, scene) }

test "the pool is named by --pool, or else by SANDPOOL" with scenarios {
  with_pool(() => {
    write_file("other/pool.json", pool_json)
    expect run_command("SANDPOOL=other status").exit_code == 0
    expect run_command("SANDPOOL=nowhere --pool other status").exit_code == 0
    expect run_command("SANDPOOL=nowhere status") == CommandResult {
      exit_code: 125,
      stderr: "sandpool: \"nowhere/pool.json\": no such file or folder\n",
    }
  })
}

test "a mistake in pool.json is pointed out" with scenarios {
  with_pool(() => {
    write_file("pool/pool.json", `{"sandboxes": 0, "regions": []}`)
    expect run_command("status") == CommandResult {
      exit_code: 125,
      stderr: "sandpool: \"pool/pool.json\": \"sandboxes\": must be at least 1\n",
    }
  })
}

test "a sample runs in a sandbox, and its exit code is passed on" with scenarios {
  with_pool(() => {
    expect run_command("run sample where exit=3")
      == CommandResult { exit_code: 3, stdout: "/here/pool/sandboxes/1\n" }
  })
}

test "simultaneous runs get different sandboxes, or wait for one" with scenarios {
  with_pool(() => {
    _ = start_command("run --name slow sample sleep=60")
    wait(1s)
    _ = start_command("run sample sleep=10")
    wait(1s)
    expect run_command("status").stdout.lines()[1..]
      == ["1        lent to slow", "2        lent to sample sleep=10"]
    expect run_command("run --wait 2s sample")
      == CommandResult { exit_code: 124, stderr: "sandpool: no sandbox is free\n" }
    expect run_command("run sample where").stdout == "/here/pool/sandboxes/2\n"
  })
}

test "--wait holds even if a suspended run is in the middle of its survey" with scenarios {
  with_pool(() => {
    expect run_command("status").exit_code == 0
    _ = start_command("where hold=pool/state/survey.lock", program: "sample")
    wait(1s)
    waiter = start_command("run --wait {each("0s", "9s")} sample")
    expect waiter.wait_for_exit(10s) == 124
    expect waiter.stderr() == "sandpool: another sandpool is holding up the pool\n"
  })
}

fn sandbox_for(regions: Str) -> Text {
  run_command("run {regions} sample where").stdout.trim().trim_prefix("/here/pool/sandboxes/")
}

test "only what differs is loaded or removed" with scenarios {
  with_pool(() => {
    expect run_command("run -r rome -r oslo sample show").stdout == pristine(["oslo", "rome"])
    expect run_command("run -r alps -r rome sample show").stdout == pristine(["alps", "rome"])
    expect run_command("run -r alps -r rome sample show").stdout == pristine(["alps", "rome"])
    expect loads() == "oslo rome alps"
  })
}

test "the sandbox with the lowest declared cost is chosen" with scenarios {
  with_pool(() => {
    expect sandbox_for("-r alps -r oslo") == "1"
    expect sandbox_for("-r oslo") == "2"  // Loading oslo costs 20, and removing alps 30.
    expect sandbox_for("-r alps") == "1"
    expect sandbox_for("-r rome") == "2"
    expect sandbox_for("-r rome -r alps") == "1"
  })
}

test "a cheaper sandbox isn't waited for if another is free" with scenarios {
  with_pool(() => {
    _ = start_command("run -r alps sample sleep=60")
    wait(5s)
    expect sandbox_for("-r alps") == "2"
  })
}

test "a region is loaded again once its command has changed" with scenarios {
  with_pool(() => {
    expect sandbox_for("-r alps -r oslo") == "1"
    write_file("pool/pool.json", pool_json.replace(`oslo", "load": "fetch`, `oslo", "load": "get`))
    expect run_command("run -r alps -r oslo sample show").stdout == pristine(["alps", "oslo"])
    expect loads() == "alps oslo oslo"
  })
}

test "after a failed load, the sample doesn't run and no part of the region stays" with scenarios {
  with_pool(() => {
    expect sandbox_for("-r alps") == "1"
    write_file("offline", "")
    expect run_command("run -r alps -r oslo sample show") == CommandResult {
      exit_code: 125,
      stderr: "sandpool: loading oslo failed with exit code 7\n",
    }

    expect run_command("status").stdout.lines()[1] == "1        free   alps"
    remove_file("offline")
    expect run_command("run -r alps sample show").stdout == pristine(["alps"])
  })
}

fn give_oslos_loader(steps: Str) {
  sloppy = pool_json.replace(`oslo", "load": "fetch`, "oslo\", \"load\": \"fetch {steps}")
  write_file("pool/pool.json", sloppy)
}

test "a load that damages another region has failed, and the sample doesn't run" with scenarios {
  steps = each("write=../alps/index", "remove=../alps", "forbid=../alps/tiles")
  with_pool(() => {
    give_oslos_loader(steps)
    expect run_command("run -r alps -r oslo sample show") == CommandResult {
      exit_code: 125,
      stderr: "sandpool: the region alps was found damaged after another was loaded\n",
    }

    expect run_command("status").stdout.lines()[1] == "1        free   oslo"
    expect entries().is_empty()
  })
}

test "what a loader leaves in another region reaches no sample" with scenarios {
  with_pool(() => {
    give_oslos_loader("write=../alps/extra")
    expect run_command("run -r alps -r oslo sample show") == CommandResult {
      stdout: pristine(["alps", "oslo"]),
      stderr: "sandpool: repairing a mess that was found after loading: 1 added, 0 changed, 0 missing\n",
    }

    expect entries().map(entry => entry.mess) == [Mess {}]
  })
}

test "nor does the damage from a load that fails, or from one that repairs" with scenarios {
  is_repair = each(false, true)
  with_pool(() => {
    give_oslos_loader("remove=../alps/index {if is_repair { "" } else { "exit=7" }}")
    if is_repair { expect sandbox_for("-r oslo") == "1" }
    expect run_command("run -r alps -r oslo sample remove=oslo/index").exit_code
      == if is_repair { 0 } else { 125 }

    expect run_command("run -r alps sample show") == CommandResult { stdout: pristine(["alps"]) }
  })
}

test "a region that isn't declared is refused" with scenarios {
  with_pool(() => {
    expect run_command("run -r mars sample show")
      == CommandResult { exit_code: 125, stderr: "sandpool: pool.json has no region named mars\n" }
  })
}

test "strays are removed on return, and nothing is reloaded for them" with scenarios {
  with_pool(() => {
    expect run_command("run -r alps sample write=out write=alps/tiles/2 exit=1") == CommandResult {
      exit_code: 1,
      stderr: "sandpool: repairing a mess: 2 added, 0 changed, 0 missing\n",
    }

    expect read_file("pool/sandboxes/1/out") is none
    expect run_command("run -r alps sample show") == CommandResult { stdout: pristine(["alps"]) }
    expect loads() == "alps"
  })
}

test "a damaged region is reloaded on return, and the others aren't" with scenarios {
  steps = each(
    "write=oslo/tiles/1",
    "remove=oslo/index",
    "remove=oslo",
    "remove=oslo write=oslo",
    "write=oslo/tiles/2 forbid=oslo/tiles",
  )
  with_pool(() => {
    expect run_command("run -r alps -r oslo sample {steps}").exit_code == 0
    expect loads() == "alps oslo oslo"
    expect run_command("run -r alps -r oslo sample show")
      == CommandResult { stdout: pristine(["alps", "oslo"]) }
    expect loads() == "alps oslo oslo"
  })
}

test "a folder that's replaced by a link is restored, and the link isn't followed" with scenarios {
  path = each("/here/pool/sandboxes/1", "/here/pool/sandboxes/1/alps", "alps/tiles")
  with_pool(() => {
    write_file("home/thesis", "years of work")
    expect run_command("run -r alps sample remove={path} link={path}").exit_code == 0
    expect run_command("run -r alps sample where show").stdout
      == "/here/pool/sandboxes/1\n{pristine(["alps"])}"
    expect loads() == "alps alps"
    expect read_file("home/thesis") == "years of work"
  })
}

test "a region whose manifest is lost is reloaded" with scenarios {
  step = each("remove", "write")
  with_pool(() => {
    expect run_command("run -r alps sample {step}=/here/pool/state/1.manifests/alps")
      == CommandResult {}
    expect loads() == "alps alps"
  })
}

test "if a reload fails, the sample's exit code stands and the region is dropped" with scenarios {
  with_pool(() => {
    result = run_command("run -r alps -r oslo sample remove=oslo/index write=/here/offline exit=3")
    expect result.exit_code == 3
    expect result.stderr.ends_with("repair sandbox 1: loading oslo failed with exit code 7\n")
    expect run_command("status").stdout.lines()[1] == "1        free   alps"
  })
}

const verifying_first = "sandpool: verifying sandbox 1, which wasn't left clean\n"

// Runs a sample with these steps, and kills its sandpool before it can return the sandbox.
fn abandon(regions: Str, steps: Str) {
  borrower = start_command("run --name doomed {regions} sample {steps} sleep=3600")
  wait(10s)
  borrower.signal(:kill)
  wait(1s)
}

test "an abandoned sandbox is verified, and its intact regions are kept" with scenarios {
  with_pool(() => {
    abandon("-r alps -r oslo", "write=out write=oslo/index")
    expect run_command("status").stdout.contains("abandoned by doomed")
    expect run_command("run -r alps -r oslo sample show")
      == CommandResult { stdout: pristine(["alps", "oslo"]), stderr: verifying_first }
    expect loads() == "alps oslo oslo"
  })
}

test "an abandoned sandbox that turns out dearer isn't chosen" with scenarios {
  with_pool(() => {
    abandon("-r alps -r oslo", "write=alps/index")
    expect sandbox_for("-r alps") == "2"
    expect run_command("status").stdout.lines()[1] == "1        free   oslo"
  })
}

test "a sandbox that was abandoned while loading loses the partial region" with scenarios {
  with_pool(() => {
    borrower = start_command("run -r alps -r oslo sample")
    wait(3s)
    borrower.signal(:kill)
    wait(1s)
    expect run_command("run -r alps sample show").stdout == pristine(["alps"])
    expect loads() == "alps"
  })
}

test "a process that's working in a dead borrower's sandbox holds it until it goes" with scenarios {
  has_ended = each(false, true)
  with_pool(() => {
    write_file("pool/pool.json", pool_json.replace(`"sandboxes": 2`, `"sandboxes": 1`))
    abandon("-r alps", "write=out")
    world.enter(9000, "pool/sandboxes/1/alps/tiles")
    waiter = start_command("run -r alps sample show")
    wait(5s)
    expect run_command("status").stdout.contains("lent to doomed")
    expect run_command("verify").stdout == "sandbox 1: busy\n"
    expect read_file("pool/sandboxes/1/out") == "junk"
    write_file("pool/sandboxes/1/alps/index", "late")

    if has_ended { world.end_process(9000) } else { world.enter(9000, "pool/sandboxes") }
    expect waiter.wait_for_exit(1m) == 0 and waiter.stdout() == pristine(["alps"])
    expect waiter.stderr() == "sandpool: sandbox 1 is held by process 9000\n{verifying_first}"
    expect entries().map(entry => entry.mess)
      == [Mess { added: 1, changed: 1, example: "alps/index" }, Mess {}]
  })
}

test "a process in sandbox 10 doesn't hold sandbox 1" with scenarios {
  with_pool(() => {
    abandon("", "")
    write_file("pool/sandboxes/10/out", "")
    world.enter(9000, "pool/sandboxes/10")
    expect run_command("status").stdout.contains("abandoned by doomed")
  })
}

test "nor does one that's where a link in the sandbox's place leads" with scenarios {
  with_pool(() => {
    write_file("home/thesis", "years of work")
    abandon("", "remove=/here/pool/sandboxes/1 link=/here/pool/sandboxes/1")
    world.enter(9000, "home")
    expect run_command("status").stdout.contains("abandoned by doomed")
  })
}

test "a sandbox that was cleared out by hand is noticed" with scenarios {
  with_pool(() => {
    expect sandbox_for("-r alps") == "1"
    expect run_command("where remove=pool/sandboxes", program: "sample").exit_code == 0
    expect run_command("run -r alps sample show")
      == CommandResult { stdout: pristine(["alps"]), stderr: verifying_first }
  })
}

test "a sandbox that can't be repaired is passed over" with scenarios {
  mount_point = each("pool/sandboxes/1/remote", "pool/sandboxes/1")
  with_pool(() => {
    for number in ["1", "2"] {
      write_file("pool/sandboxes/{number}/remote/thesis", "years of work")
    }

    main_host().edit_disk(disk => disk.mount(mount_point))
    expect sandbox_for("") == "2"

    write_file("pool/pool.json", pool_json.replace(`"sandboxes": 2`, `"sandboxes": 1`))
    result = run_command("run sample")
    expect result.exit_code == 125 and result.stderr.ends_with("no sandbox could be repaired\n")
    expect read_file("pool/sandboxes/1/remote/thesis") == "years of work"
  })
}

test "so is one whose empty folder has become a mount" with scenarios {
  with_pool(() => {
    expect sandbox_for("") == "1"
    main_host().edit_disk(disk => disk.mount("pool/sandboxes/1"))
    expect sandbox_for("") == "2"
    expect run_command("verify").exit_code == 125
  })
}

test "a signal stops the sample, and leaves its sandbox to be verified" with scenarios {
  with_pool(() => {
    borrower = start_command("run -r alps sample write=out sleep=3600")
    wait(10s)
    borrower.signal(:term)
    expect borrower.wait_for_exit(5s) == 143 and borrower.stderr() == ""
    expect run_command("run -r alps sample show")
      == CommandResult { stdout: pristine(["alps"]), stderr: verifying_first }
  })
}

test "a signal ends the wait for a sandbox" with scenarios {
  with_pool(() => {
    for _ in 0..2 { _ = start_command("run sample sleep=3600") }
    wait(5s)
    waiter = start_command("run sample where")
    wait(5s)
    waiter.signal(:int)
    expect waiter.wait_for_exit(1s) == 130 and waiter.stdout() == ""
  })
}

fn entries() -> List<Entry> {
  (read_file("pool/history.jsonl") else "").lines().map(line => json.decode<Entry>(line))
}

test "a run's costs and mess go in the history" with scenarios {
  with_pool(() => {
    _ = run_command("run -r alps -r rome sample")
    _ = run_command("run --name route -r alps -r oslo sample write=out remove=oslo/index exit=3")
    [_, entry] = entries() else panic("each run has one entry")
    expect entry.run.sample == "route" and entry.exit_code == 3
    expect entry.run.from_scratch_seconds == 110 and entry.run.preparation_seconds == 22
    expect entry.mess == Mess { added: 1, missing: 1, example: "oslo/index" }
    expect entry.reload_seconds == 20
  })
}

test "an abandoned mess is blamed on the sample that made it" with scenarios {
  with_pool(() => {
    abandon("-r alps", "write=out")
    _ = run_command("run --name next -r alps sample")
    expect entries().map(entry => (copy entry.run.sample, entry.exit_code, entry.mess.added))
      == [("doomed", none, 1), ("next", 0, 0)]
  })
}

test "a signal that comes before a mess is in the history doesn't wipe it out" with scenarios {
  with_pool(() => {
    _ = start_command("where hold=pool/history.jsonl", program: "sample")
    borrower = start_command("run -r alps sample write=out")
    wait(10s)
    borrower.signal(:term)
    expect borrower.wait_for_exit(5s) == 143

    wait(1m)
    expect run_command("verify").exit_code == 0
    expect entries().map(entry => entry.mess) == [Mess { added: 1, example: "out" }]
  })
}

test "a sandbox is repaired even if the history can't be written" with scenarios {
  with_pool(() => {
    write_file("pool/history.jsonl/in the way", "")
    result = run_command("run -r alps sample write=out")
    expect result.exit_code == 0 and result.stderr.contains("missing from the history")
    expect read_file("pool/sandboxes/1/out") is none
  })
}

test "the report covers the runs so far, and survives a torn line" with scenarios {
  with_pool(() => {
    expect run_command("report").stdout.ends_with("No sample has left a mess.\n")
    _ = run_command("run -r alps sample")
    write_file("pool/history.jsonl", "{read_file("pool/history.jsonl") else ""}\{\"run\":")
    _ = run_command("run -r alps --name litter sample write=out")

    result = run_command("report")
    expect result.stdout.contains("Loading time saved, by declared costs      0:01:30\n")
    expect result.stdout.lines().last() is some(row) and row.starts_with("litter     1      1")
    expect result.stderr == "sandpool: damaged lines left out of the history: 1\n"
  })
}

test "verify finds damage in an idle sandbox, and leaves a busy one alone" with scenarios {
  with_pool(() => {
    expect run_command("verify").stdout == "sandbox 1: intact\nsandbox 2: intact\n"
    expect sandbox_for("-r alps -r oslo") == "1"
    _ = start_command("run sample write=draft sleep=3600")
    wait(5s)
    write_file("pool/sandboxes/1/oslo/index", "2")

    expect run_command("verify").stdout
      == "sandbox 1: 0 added, 1 changed, 0 missing; 1 of its regions dropped\nsandbox 2: busy\n"
    expect run_command("status").stdout.lines()[1].ends_with("  alps")
    expect read_file("pool/sandboxes/2/draft") == "junk"
    expect entries().size == 1
  })
}

test "a sample that fills the disk is still cleaned up after, and blamed" with scenarios {
  with_pool(() => {
    borrower = start_command("run -r alps sample sleep=60")
    wait(10s)
    write_file("pool/sandboxes/1/huge", "x".repeat(100_000))
    main_host().edit_disk(disk => { disk.free_bytes = 0 })
    expect borrower.wait_for_exit(2m) == 0
    expect borrower.stderr() == "sandpool: repairing a mess: 1 added, 0 changed, 0 missing\n"
    expect entries().map(entry => entry.mess) == [Mess { added: 1, example: "huge" }]
  })
}
