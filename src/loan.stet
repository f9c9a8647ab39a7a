// One run of a sample, from borrowing a sandbox to giving it back.
import io
import ./plan { Plan }
import ./pool { Pool }
import ./processes
import ./record { Run }
import ./sandbox { LoadFailed }

pub data Request {
  sample: Text,  // its name in reports
  regions: List<Text>,
  program: Text,
  arguments: List<Text>,
  wait: Duration,
}

// Returns the sample's exit code.
pub fn run_sample(pool: Pool, request: Request) -> u8 {
  wanted = pool.config.select(request.regions)
  var sandbox = pool.borrow(wanted, request.wait)
  sandbox.prepare(Plan.of(sandbox.record.regions, wanted)) catch LoadFailed(e) {
    sandbox.mark_clean()
    fail e
  }

  exit_code = sandbox.lend(
    Run { sample: request.sample },
    request.program,
    request.arguments,
  ) catch processes.CannotStart(e) {
    io.report(e.exit_code(), "sandpool: {e}")
  }

  sandbox.mark_clean()
  exit_code
}
