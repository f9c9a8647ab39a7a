// Suites that want the same logs folder, on a simulated machine.
import server/scenarios { CommandResult, read_file, run_command, start_command, wait, write_file }
import ./main
import ./world

// Each sample writes its suite's name to the file r, prints that, and waits for its suite's cue.
// The file is kept.
fn write_suite(suite: Str, names: [Str]) {
  samples = names.map(name => {
    steps = "\"trace={suite}\", \"put=r:{suite}\", \"show\", \"await=/here/{suite}.cue\""
    "\{\"name\": \"{name}\", \"command\": [\"sample\", {steps}], \"keep\": [\"r\"]}"
  })

  write_file("{suite}.json", "\{\"samples\": [{samples.join(", ")}]}")
}

test "a suite is refused while another has its logs folder and a sample's name" with scenarios {
  world.with_pool(main.main, () => {
    for suite in ["A", "B"] { write_suite(suite, ["route"]) }
    earlier = start_command("suite B.json")
    wait(5s)
    write_file("A.cue", "")
    expect run_command("suite A.json") == CommandResult {
      exit_code: 125,
      stderr: "sandpool: another suite with a sample named route is using the folder \"logs\"\n",
    }

    write_file("B.cue", "")
    expect earlier.wait_for_exit(1m) == 0 and read_file("trace") == "B\n"
    expect read_file("logs/route.log") == "r B\n" and read_file("logs/route.kept/r") == "B"
  })
}
