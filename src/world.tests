// A simulated machine with a pool on it, and stand-ins for the programs that sandpool starts.
import io
import tasks
import server/scenarios

pub const pool_json = `{"sandboxes": 2, "regions": []}`

pub fn with_pool(main: concurrent fn() -> u8, scene: fn()) {
  scenarios.run(
    main,
    autostart: false,
    files: [("pool/pool.json", pool_json)],
    other_programs: _ => sample() catch e { io.report(99, "{e}") },
    scene,
  )
}

// Each argument is a step, such as sleep=5 or exit=3.
fn sample() -> u8 {
  for step in Env.args() {
    (verb, operand) = "{step}".cut('=')
    match (verb, operand) {
      ("where", none) => Console.print(io.real_path("."))
      ("sleep", some(seconds)) => _ = tasks.sleep(1s * (seconds.to_int() else panic("no number")))
      ("exit", some(code)) => return u8(code.to_int() else panic("no number"))
      else => panic("unknown step {step}")
    }
  }

  0
}
