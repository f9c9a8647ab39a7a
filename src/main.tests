// These tests run the real main on a simulated machine.
import server/scenarios { CommandResult, run_command, write_file }

const pool_json = `{"sandboxes": 2, "regions": []}`

fn with_pool(scene: fn()) {
  scenarios.run(main, autostart: false, files: [("pool/pool.json", pool_json)], scene)
}

test "the pool is named by --pool, or else by SANDPOOL" with scenarios {
  with_pool(() => {
    write_file("other/pool.json", pool_json)
    expect run_command("SANDPOOL=other status").exit_code == 0
    expect run_command("SANDPOOL=nowhere --pool other status").exit_code == 0
    expect run_command("SANDPOOL=nowhere status") == CommandResult {
      exit_code: 125,
      stderr: "sandpool: \"nowhere/pool.json\": no such file or folder\n",
    }
  })
}

test "a mistake in pool.json is pointed out" with scenarios {
  with_pool(() => {
    write_file("pool/pool.json", `{"sandboxes": 0, "regions": []}`)
    expect run_command("status") == CommandResult {
      exit_code: 125,
      stderr: "sandpool: \"pool/pool.json\": \"sandboxes\": must be at least 1\n",
    }
  })
}
