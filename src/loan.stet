// One run of a sample, from borrowing a sandbox to giving it back.
import io
import ./config { Region }
import ./plan { Plan }
import ./pool { Pool }
import ./processes { CannotStart, Ending }
import ./record { Run }
import ./sandbox { LoadFailed, Sample, Sandbox }

pub data Request {
  name: Text,  // the sample's name in reports
  sample: Sample,
  regions: List<Text>,
  wait: Duration,
}

// Returns the sample's exit code.
pub fn run_sample(pool: Pool, request: Request) -> u8 {
  wanted = pool.config.select(request.regions)
  var sandbox = pool.borrow(wanted, request.wait)
  stock(edit sandbox, wanted)
  ending = sandbox.lend(Run { sample: request.name }, request.sample) catch CannotStart(e) {
    Ending { exit_code: io.report(e.exit_code(), "sandpool: {e}") }
  }

  // The sample's result stands even if this fails, and no later sample gets the damage.
  take_back(edit sandbox, wanted) catch e {
    Log.line("sandpool: couldn't repair sandbox {sandbox.number}: {e}")
  }

  ending.exit_code
}

// Leaves exactly these regions in the sandbox.
fn stock(edit sandbox: Sandbox, wanted: [Region]) {
  proved require sandbox.is_trusted
  claim sandbox.is_trusted

  sandbox.prepare(Plan.of(sandbox.record.regions, wanted)) catch LoadFailed(e) {
    sandbox.mark_clean()
    fail e
  }
}

fn take_back(edit sandbox: Sandbox, wanted: [Region]) {
  found = sandbox.verify()
  mess = found.differences
  if not mess.is_empty() {
    Log.line(
      "sandpool: repairing a mess: {mess.added.size} added, {mess.changed.size} changed, {mess.missing.size} missing"
    )
  }

  if not found.spoiled.is_empty() { stock(edit sandbox, wanted) }
  sandbox.mark_clean()
}
