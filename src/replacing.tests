// Pools that are replaced or lose their records while they're in use, on a simulated machine.
import io
import sim
import server/scenarios {
  CommandResult, becomes_true, main_host, read_file, run_command, start_command, wait, write_file,
}
import ./main
import ./world { pool_json }

fn shell(steps: Str) {
  expect run_command("where {steps}", program: "sample").exit_code == 0
}

// The pools a and b have one sandbox each, and pool is a link to a.
fn with_two_pools(scene: fn()) {
  world.with_pool(main.main, () => {
    for name in ["a", "b"] {
      write_file("{name}/pool.json", pool_json.replace(`"sandboxes": 2`, `"sandboxes": 1`))
    }

    shell("remove=pool point=pool:/here/a")
    scene()
  })
}

// The sample `name` follows these steps and keeps route.txt. A second sample does nothing.
fn write_suite(name: Str, steps: Str) {
  command = "sample {steps}".words().map(word => "\"{word}\"").join(", ")
  first = "\{\"name\": \"{name}\", \"command\": [{command}], \"regions\": [\"alps\"], "
    + `"keep": ["route.txt"]}`
  next = "\{\"name\": \"{name}-next\", \"command\": [\"sample\"], \"regions\": [\"alps\"]}"
  write_file("{name}.json", "\{\"samples\": [{first}, {next}]}")
}

const replaced = "sandpool: the pool at pool has been moved, removed or replaced\n"

test "a sample doesn't keep the file of one in the pool that has replaced its own" with scenarios {
  with_two_pools(() => {
    write_suite("old", "put=route.txt:old sleep=30")
    write_suite("new", "put=route.txt:new sleep=60")
    earlier = start_command("suite old.json")
    wait(10s)
    shell("point=pool:/here/b")
    expect run_command("suite new.json").exit_code == 0
    expect read_file("logs/old.kept/route.txt") is none
    expect read_file("logs/new.kept/route.txt") == "new"

    expect earlier.stdout() == "old: error\nold-next: error\n0 of 2 passed\n"
    expect read_file("logs/old.log") == replaced and read_file("logs/old-next.log") == replaced
    expect run_command("--pool a status").stdout.contains("abandoned by old")
  })
}

test "nor does a run clean that pool's idle sandbox, or go in its report" with scenarios {
  with_two_pools(() => {
    expect run_command("--pool b run -r oslo sample").exit_code == 0
    report = run_command("--pool b report")
    run = start_command("run -r alps sample sleep=30")
    wait(10s)
    shell("point=pool:/here/b")
    _ = run.wait_for_exit(1m)
    expect run_command("status").stdout.lines()[1] == "1        free   oslo"
    expect run_command("report") == report
    expect run.exit_code() == 125 and run.stderr() == replaced
  })
}

test "if a loader replaces the pool, nothing else is run" with scenarios {
  is_repair = each(false, true)
  with_two_pools(() => {
    config = read_file("a/pool.json") else ""
    write_file("a/pool.json", config.replace("fetch", "fetch point=/here/pool:/here/b"))
    if is_repair {
      expect run_command("--pool a run -r alps sample").exit_code == 0
      shell("point=pool:/here/a")
    }

    result = run_command("run -r alps sample trace=old remove=alps/index")
    expect result.exit_code == 125 and result.stderr.ends_with(replaced)
    expect (read_file("trace") is none) != is_repair and contents_of("b").size == 1
    expect run_command("--pool a status").stdout.contains("abandoned")
  })
}

test "a run that's waiting doesn't go over to the new pool" with scenarios {
  with_two_pools(() => {
    _ = start_command("run sample sleep=60")
    wait(1s)
    waiter = start_command("run sample where")
    wait(1s)
    shell("point=pool:/here/b")
    expect waiter.wait_for_exit(1s) == 125 and waiter.stdout() == "" and waiter.stderr() == replaced
  })
}

test "nor is a run recorded that was waiting to write the history" with scenarios {
  with_two_pools(() => {
    _ = start_command("where hold=a/history.jsonl", program: "sample")
    run = start_command("run sample write=out")
    wait(10s)
    shell("point=pool:/here/b")
    expect run.wait_for_exit(2m) == 125 and read_file("a/sandboxes/1/out") == "junk"
    for name in ["a", "b"] { expect (read_file("{name}/history.jsonl") else "") == "" }
  })
}

// `top` is where the pool b is afterward, or where the pool's path leads if there's none.
table Swap         | steps: Str              | top: Str {
  link_is_switched | "point=pool:/here/b"    | "b"
  pool_is_moved    | "move=a:moved move=b:a" | "a"
  pool_is_remade   | "remove=a move=b:a"     | "a"
  pool_is_gone     | "move=a:moved"          | "a"
}

// All that's in a pool, apart from empty files, such as locks. It has only the names of the files
// in a sandbox, since a simulated loader or sample follows the pool's path to wherever that leads.
fn contents_of(top: Str) -> List<Text> {
  main_host().run_function(() => {
    if not io.exists("./{top}") { return [] }
    io.walk("./{top}", _ => true).filter_map(entry => {
      if entry.stat.kind is :folder { return "{entry.name}/" }
      if entry.name.starts_with("sandboxes/") { return entry.name }
      if entry.stat.size == 0 { none } else { "{entry.name} {io.read(entry.path).utf8_lossy()}" }
    })
  })
}

const most_operations = 1400

test "whenever its pool is replaced, a suite neither changes nor keeps from what's there now"
    with scenarios {
  set_time_limit(1200s)
  operation = each(15..=most_operations)  // By then it has begun, in the pool a.
  swap = each(Swap.all)
  with_two_pools(() => {
    // Any cleaning of this borrower's sandbox would show.
    _ = start_command("--pool b run -r alps sample put=route.txt:new write=alps/extra sleep=999")
    wait(3s)
    write_suite("old", "put=route.txt:old put=alps/index:old")
    suite = start_command("suite old.json")
    (code, before) = sim.pause_at_file_operation(
      operation,
      1m,
      () => suite.wait_for_exit(1m),
      _ => {
        shell(swap.steps)
        contents_of(swap.top)
      },
    )

    expect before is none or operation < most_operations
    if before is some(contents) { expect contents_of(swap.top) == contents }
    expect code is some(0 | 1 | 125)
    kept = read_file("logs/old.kept/route.txt")
    expect kept == "old" or (kept is none and not suite.stdout().contains("old: pass"))
    for line in suite.stdout().lines() {
      if line.strip_suffix(": error") is some(name) {
        expect (read_file("logs/{name}.log") else "").contains("sandpool: ")
      }
    }
  })
}

const forgotten = "sandpool: records have been removed from the pool at pool\n"

test "a sandbox whose record is gone is busy while a process works in it" with scenarios {
  with_two_pools(() => {
    first = start_command("run -r alps sample write=out sleep=30")
    wait(10s)
    world.enter(9000, "a/sandboxes/1")
    shell("remove=a/state")
    expect run_command("run --wait 1s -r oslo sample show") == CommandResult {
      exit_code: 124,
      stderr: "sandpool: sandbox 1 is held by process 9000\nsandpool: no sandbox is free\n",
    }

    expect first.wait_for_exit(1m) == 125 and first.stderr() == forgotten
    expect read_file("a/sandboxes/1/out") == "junk" and read_file("a/history.jsonl") is none

    world.end_process(9000)
    expect run_command("run -r oslo sample show") == CommandResult {
      stdout: world.pristine(["oslo"]),
      stderr: "sandpool: verifying sandbox 1, which wasn't left clean\n",
    }
  })
}

const borrower_lock = "remove=a/state/1.borrower.lock"
const both_locks = "{borrower_lock} remove=a/state/1.processes.lock"

table Removal      | steps: Str {
  whole_folder     | "remove=a/state"
  record           | "remove=a/state/1.json"
  locks            | both_locks
  record_and_locks | "remove=a/state/1.json {both_locks}"
}

test "whichever records a run loses, it leaves its sandbox to be verified" with scenarios {
  removal = each(Removal.all)
  with_two_pools(() => {
    first = start_command("run -r alps sample write=out sleep=30")
    wait(10s)
    world.enter(9000, "a/sandboxes/1/alps")
    shell(removal.steps)
    expect run_command("run --wait 1s sample").exit_code == 124
    expect first.wait_for_exit(1m) == 125 and first.stderr() == forgotten
    expect run_command("verify").stdout == "sandbox 1: busy\n"
    expect read_file("a/sandboxes/1/out") == "junk" and read_file("a/history.jsonl") is none

    world.end_process(9000)
    expect run_command("status").stdout.contains("abandoned")
    expect run_command("run -r alps sample show").stdout == world.pristine(["alps"])
  })
}

const most_to_give_back = 900

test "whenever it loses them, it neither keeps from nor cleans the next borrower's sandbox"
    with scenarios {
  set_time_limit(1200s)
  operation = each(1..=most_to_give_back)
  removal = each(Removal.whole_folder, Removal.record_and_locks)
  with_two_pools(() => {
    write_suite("old", "put=route.txt:old put=alps/index:old sleep=10")
    suite = start_command("suite old.json")
    wait(11s)
    (_, rival) = sim.pause_at_file_operation(
      operation,
      1m,
      () => becomes_true(1m, () => suite.stderr() != ""),
      _ => {
        shell(removal.steps)
        started = start_command("run -r alps sample put=route.txt:new sleep=4 show")
        wait(2.5s)
        started
      },
    )

    expect rival is none or operation < most_to_give_back
    next = rival else return
    expect next.wait_for_exit(2m) == 0
    expect next.stdout() == "{world.pristine(["alps"])}route.txt new\n"
    expect read_file("logs/old.kept/route.txt") != "new"
  })
}
