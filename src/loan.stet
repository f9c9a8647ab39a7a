// One run of a sample, from borrowing a sandbox to giving it back.
import io
import uuid
import ./config { Config }
import ./history { Run }
import ./identity { Lost }
import ./keeping { Wishes }
import ./plan { Loaded, Plan }
import ./pool { NoSandbox, Pool }
import ./processes { CannotStart, Ending, Output }
import ./sandbox { LoadFailed, Return, Sample, Sandbox }

pub data Request {
  name: Text,  // the sample's name in reports
  sample: Sample,
  regions: List<Text>,
  wait: Duration,
  keep: Wishes? = none,
}

// What a run tells its caller on the way. The number is a sandbox's that can't be repaired.
pub type Progress = passed_over(number: Int) | borrowed

// `is_messy` is none if the sandbox couldn't be inspected.
pub data Outcome { ending: Ending, is_messy: Bool? }

pub fn run_sample<E>(pool: Pool, request: Request, tell: fn(Progress) fails E) -> Outcome {
  // The sample runs at most once, and not at all if there was no sandbox for it.
  claim Sandbox.lend.calls.size <= 1
  claim if fails NoSandbox { Sandbox.lend never called }

  // An exit code of 0 is the sample's own.
  claim if succeeds and result.ending.exit_code == 0 {
    Sandbox.lend(_, _, request.sample) returned result.ending
  }

  // The sample's sandbox is recorded to hold each region that it asked for, as it's declared now,
  // and no other.
  claim before Sandbox.lend(sandbox, _, _) {
    every name in request.regions {
      any loaded in sandbox.record.regions { loaded.name == name }
    }
  }

  claim before Sandbox.lend(sandbox, _, _) {
    every loaded in sandbox.record.regions {
      request.regions.has(loaded.name) and any region in pool.config.regions {
        region.name == loaded.name and region.load == loaded.load
      }
    }
  }

  // Whatever program has run, be it a loader or a sample, the sandbox is verified before a sample
  // gets it, and before it's left for the next one.
  claim before Sandbox.lend(_, _, _) {
    after processes.run(_, _, _) returned _ { Sandbox.verify returned _ }
  }

  claim before Sandbox.mark_clean(_) {
    after processes.run(_, _, _) returned _ { Sandbox.verify returned _ }
  }

  // It's the sandbox that was chosen for those regions.
  claim before Sandbox.lend(sandbox, _, _) {
    last Config.select(pool.config, request.regions) returned wanted
      and any Pool.borrow(_, regions, _, _) returned chosen {
        regions == wanted and chosen.number == sandbox.number
      }
  }

  // The run goes on record under its own name, with the declared costs.
  claim before Sandbox.lend(_, run, _) {
    run.sample == request.name
      and any Pool.borrow(_, wanted, _, _) returned chosen {
        run.from_scratch_seconds == plan.declared_cost([], wanted, pool.config.regions)
          and run.preparation_seconds
            == plan.declared_cost(chosen.record.regions, wanted, pool.config.regions)
      }
  }

  // Nothing is loaded that the sandbox has already, either before the run or to repair it.
  claim before Sandbox.prepare(sandbox, changes, _) {
    every region in changes.load {
      every loaded in sandbox.record.regions {
        loaded.name != region.name or loaded.load != region.load
      }
    }
  }

  // Nor is anything removed that's wanted and up to date.
  claim before Sandbox.prepare(_, changes, _) {
    every region in pool.config.regions {
      if request.regions.has(region.name) {
        every loaded in changes.remove { loaded.name != region.name or loaded.load != region.load }
      }
    }
  }

  // Files are kept from the sample's own sandbox, once it has run, and before anything is repaired.
  claim before keeping.keep_files(source, _) {
    source.layout == pool.layout
      and ((any Sandbox.lend(lent, _, _) returned _ { lent.number == source.number })
        or any Sandbox.lend(lent, _, _) failed _ { lent.number == source.number })
  }

  claim before Sandbox.verify(_, _) {
    Sandbox.lend never called or request.keep is none or keeping.keep_files returned _
  }

  claim before Sandbox.prepare(_, _, _) {
    Sandbox.lend never called or request.keep is none or keeping.keep_files returned _
  }

  // There's no outcome until they've been kept, and no others are excused.
  claim if succeeds and request.keep is some(wishes) { keeping.keep_files(_, wishes) returned _ }
  claim before Sandbox.verify(_, back) {
    if back is some(given) {
      given.kept.is_empty() or last keeping.keep_files returned given.kept
    }
  }

  // A run has no outcome if it found that it had lost its sandbox as it gave it back.
  claim if succeeds { take_back never failed Lost }

  wanted = pool.config.select(request.regions)
  var sandbox = pool.borrow(wanted, request.wait, number => tell(:passed_over(number)))
  tell(:borrowed)

  started = Clock.monotonic()
  changes = Plan.of(sandbox.record.regions, wanted)
  proof plan.plan_has_declared_cost(sandbox.record.regions, wanted, pool.config.regions)
  prepare(edit sandbox, changes, request.sample.output)
  prove every region in wanted {
    sandbox.record.regions.has(Loaded { name: region.name, load: region.load })
  }

  prove every name in request.regions {
    any region in wanted { region.name == name }
  }

  run = Run {
    id: "{uuid.v4(Random.bytes(16))}",
    sample: request.name,
    from_scratch_seconds: plan.loading_seconds(wanted),
    preparation_seconds: changes.seconds(pool.config.regions),
    preparing_ms: Clock.monotonic() - started,
  }

  ending = sandbox.lend(run, request.sample) catch CannotStart(e) {
    Ending { exit_code: io.report(e.exit_code(), "sandpool: {e}") }
  }

  var kept = Set<Text>()
  if request.keep is some(wishes) { kept = keeping.keep_files(sandbox, wishes) }

  // Unless the sandbox is lost, the sample's result stands even if this fails, and no later sample
  // gets the damage.
  take_back(edit sandbox, Return { ending, regions: wanted, kept }, request.sample.output) catch e {
    if e is Lost(lost) { fail lost }
    sandbox.fail_if_lost()
    Log.line("sandpool: couldn't repair sandbox {sandbox.number}: {e}")
  }

  Outcome { ending, is_messy: sandbox.came_back_messy }
}

// After a load that fails, the sandbox is left fit to lend.
fn prepare(edit sandbox: Sandbox, changes: Plan, output: Output) {
  proved require sandbox.is_trusted
  claim if succeeds { sandbox.is_trusted }

  sandbox.prepare(changes, output) catch LoadFailed(e) {
    _ = sandbox.verify(none)
    sandbox.mark_clean()
    fail e
  }
}

fn take_back(edit sandbox: Sandbox, back: Return, output: Output) {
  found = sandbox.verify(back)
  if not found.differences.is_empty() {
    Log.line("sandpool: repairing a mess: {found.differences}")
  }

  if not found.spoiled.is_empty() {
    prepare(edit sandbox, Plan.of(sandbox.record.regions, back.regions), output)
  }

  sandbox.mark_clean()
}
