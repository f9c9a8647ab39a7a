// Pools that are replaced while they're in use, on a simulated machine.
import server/scenarios { read_file, run_command, start_command, wait, write_file }
import ./main
import ./world { pool_json }

fn shell(steps: Str) {
  expect run_command("where {steps}", program: "sample").exit_code == 0
}

// The pools a and b have one sandbox each, and pool is a link to a.
fn with_two_pools(scene: fn()) {
  world.with_pool(main.main, () => {
    for name in ["a", "b"] {
      write_file("{name}/pool.json", pool_json.replace(`"sandboxes": 2`, `"sandboxes": 1`))
    }

    shell("remove=pool point=pool:/here/a")
    scene()
  })
}

// The sample `name` follows these steps and keeps route.txt. A second sample does nothing.
fn write_suite(name: Str, steps: Str) {
  command = "sample {steps}".words().map(word => "\"{word}\"").join(", ")
  first = "\{\"name\": \"{name}\", \"command\": [{command}], \"regions\": [\"alps\"], "
    + `"keep": ["route.txt"]}`
  next = "\{\"name\": \"{name}-next\", \"command\": [\"sample\"], \"regions\": [\"alps\"]}"
  write_file("{name}.json", "\{\"samples\": [{first}, {next}]}")
}

const replaced = "sandpool: the pool at pool has been moved, removed or replaced\n"

test "a sample doesn't keep the file of one in the pool that has replaced its own" with scenarios {
  with_two_pools(() => {
    write_suite("old", "put=route.txt:old sleep=30")
    write_suite("new", "put=route.txt:new sleep=60")
    earlier = start_command("suite old.json")
    wait(10s)
    shell("point=pool:/here/b")
    expect run_command("suite new.json").exit_code == 0
    expect read_file("logs/old.kept/route.txt") is none
    expect read_file("logs/new.kept/route.txt") == "new"

    expect earlier.stdout() == "old: error\nold-next: error\n0 of 2 passed\n"
    expect read_file("logs/old.log") == replaced and read_file("logs/old-next.log") == replaced
    expect run_command("--pool a status").stdout.contains("abandoned by old")
  })
}

test "nor does a run clean that pool's idle sandbox, or go in its report" with scenarios {
  with_two_pools(() => {
    expect run_command("--pool b run -r oslo sample").exit_code == 0
    report = run_command("--pool b report")
    run = start_command("run -r alps sample sleep=30")
    wait(10s)
    shell("point=pool:/here/b")
    _ = run.wait_for_exit(1m)
    expect run_command("status").stdout.lines()[1] == "1        free   oslo"
    expect run_command("report") == report
    expect run.exit_code() == 125 and run.stderr() == replaced
  })
}
