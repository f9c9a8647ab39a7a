// These tests run the real main on a simulated machine.
import server/scenarios { CommandResult, run_command, start_command, wait, write_file }
import ./world { pool_json }

fn with_pool(scene: fn()) { world.with_pool(main, scene) }

test "the pool is named by --pool, or else by SANDPOOL" with scenarios {
  with_pool(() => {
    write_file("other/pool.json", pool_json)
    expect run_command("SANDPOOL=other status").exit_code == 0
    expect run_command("SANDPOOL=nowhere --pool other status").exit_code == 0
    expect run_command("SANDPOOL=nowhere status") == CommandResult {
      exit_code: 125,
      stderr: "sandpool: \"nowhere/pool.json\": no such file or folder\n",
    }
  })
}

test "a mistake in pool.json is pointed out" with scenarios {
  with_pool(() => {
    write_file("pool/pool.json", `{"sandboxes": 0, "regions": []}`)
    expect run_command("status") == CommandResult {
      exit_code: 125,
      stderr: "sandpool: \"pool/pool.json\": \"sandboxes\": must be at least 1\n",
    }
  })
}

test "a sample runs in a sandbox, and its exit code is passed on" with scenarios {
  with_pool(() => {
    expect run_command("run sample where exit=3")
      == CommandResult { exit_code: 3, stdout: "/here/pool/sandboxes/1\n" }
  })
}

test "simultaneous runs get different sandboxes, or wait for one" with scenarios {
  with_pool(() => {
    _ = start_command("run --name slow sample sleep=60")
    wait(1s)
    _ = start_command("run sample sleep=10")
    wait(1s)
    expect run_command("status").stdout.lines()[1..]
      == ["1        lent to slow", "2        lent to sample sleep=10"]
    expect run_command("run --wait 2s sample")
      == CommandResult { exit_code: 124, stderr: "sandpool: no sandbox is free\n" }
    expect run_command("run sample where").stdout == "/here/pool/sandboxes/2\n"
  })
}
