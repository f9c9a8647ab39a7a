// One run of a sample, from borrowing a sandbox to giving it back.
import io
import uuid
import ./history { Run }
import ./plan { Plan }
import ./pool { Pool }
import ./processes { CannotStart, Ending }
import ./sandbox { LoadFailed, Return, Sample, Sandbox }

pub data Request {
  name: Text,  // the sample's name in reports
  sample: Sample,
  regions: List<Text>,
  wait: Duration,
}

// Returns the sample's exit code.
pub fn run_sample(pool: Pool, request: Request) -> u8 {
  wanted = pool.config.select(request.regions)
  var sandbox = pool.borrow(wanted, request.wait)

  started = Clock.monotonic()
  changes = Plan.of(sandbox.record.regions, wanted)
  prepare(edit sandbox, changes)
  run = Run {
    id: "{uuid.v4(Random.bytes(16))}",
    sample: request.name,
    from_scratch_seconds: plan.loading_seconds(wanted),
    preparation_seconds: changes.seconds(pool.config.regions),
    preparing_ms: Clock.monotonic() - started,
  }

  ending = sandbox.lend(run, request.sample) catch CannotStart(e) {
    Ending { exit_code: io.report(e.exit_code(), "sandpool: {e}") }
  }

  // The sample's result stands even if this fails, and no later sample gets the damage.
  take_back(edit sandbox, Return { ending, regions: wanted }) catch e {
    Log.line("sandpool: couldn't repair sandbox {sandbox.number}: {e}")
  }

  ending.exit_code
}

// A region that fails to load leaves nothing behind, so the sandbox is still fit to lend.
fn prepare(edit sandbox: Sandbox, changes: Plan) {
  proved require sandbox.is_trusted
  claim sandbox.is_trusted

  sandbox.prepare(changes) catch LoadFailed(e) {
    sandbox.mark_clean()
    fail e
  }
}

fn take_back(edit sandbox: Sandbox, back: Return) {
  found = sandbox.verify(back)
  if not found.differences.is_empty() {
    Log.line("sandpool: repairing a mess: {found.differences}")
  }

  if not found.spoiled.is_empty() {
    prepare(edit sandbox, Plan.of(sandbox.record.regions, back.regions))
  }

  sandbox.mark_clean()
}
