// One run of a sample, from borrowing a sandbox to giving it back.
import io
import ./pool { Pool }
import ./processes
import ./record { Run }

pub data Request {
  sample: Text,  // its name in reports
  program: Text,
  arguments: List<Text>,
  wait: Duration,
}

// Returns the sample's exit code.
pub fn run_sample(pool: Pool, request: Request) -> u8 {
  var sandbox = pool.borrow(request.wait)
  exit_code = sandbox.lend(
    Run { sample: request.sample },
    request.program,
    request.arguments,
  ) catch processes.CannotStart(e) {
    io.report(e.exit_code(), "sandpool: {e}")
  }

  sandbox.mark_clean()
  exit_code
}
