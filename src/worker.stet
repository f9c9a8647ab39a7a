// Each of a suite's samples is run by a worker, which is another sandpool process. So one sample's
// orphans can't be taken for another's, and a long repair can't delay anyone's time limit.
//
// Its own output and errors go to the sample's log. It reads its job from a socket and writes its
// notices there, each as a line of JSON.
import exec
import json { Json }
import net
import streams
import system
import tasks
import time
import ./board { Notice }
import ./config { Config }
import ./identity { Identity }
import ./keeping { Wishes }
import ./listing { Listed }
import ./loan { Request }
import ./pool { NoSandbox, Pool }
import ./processes { Interrupted }
import ./results { Result }
import ./sandbox { Sample, Sandbox }

// The logs folder isn't part of the job, since sandpool's limits only let it write there if its
// command line names it.
pub fn arguments(logs: Path) -> List<Text> { ["suite-worker", "--logs", exec.path_argument(logs)] }

pub data Job {
  pool: Identity,
  config: Config,
  suite_pid: Int,
  suite_folder: Text,
  sample: Listed,
  usual_limit: time.Milliseconds,
}

pub Job is Json

pub fn work(top: Path, logs: Path) -> u8 {
  claim attempt.calls.size <= 1

  suite = processes.socket_to_parent()
  var lines = streams.LineReader.new(system.no_limit)
  if not suite.next_line(edit lines) { fail Interrupted {} }

  job = json.decode<Job>(lines.line())
  opened = Pool.of_suite(top, job.pool, job.config, job.suite_pid)
  last_notice = attempt(opened, job.request(logs), suite)
  as_cleanup(() => tell(suite, last_notice))
  0
}

// It doesn't wait for a sandbox, since another sample may save more by the time that one is free.
fn Job.request(self, logs: Path) -> Request {
  sample = Sample {
    program: @sample.command[0],
    arguments: @sample.command[1..],
    linger: forever,
    limit: @sample.limit(@usual_limit),
    output: :relayed,
    suite_folder: @suite_folder,
  }

  keep = Wishes { sample: @sample.name, paths: @sample.keep.map(path => Text(path)), logs }
  Request { name: @sample.name, sample, regions: @sample.regions, wait: 0s, keep }
}

fn attempt(pool: Pool, request: Request, suite: net.Conn) -> Notice {
  claim loan.run_sample.calls.size == 1

  // The suite will try again, so the sample mustn't have run.
  claim if succeeds and result is :none_free { Sandbox.lend never called }

  claim if succeeds and result is :ended(given) and given.verdict is :passed {
    any Sandbox.lend(_, _, lent) returned ending {
      lent == request.sample and ending.exit_code == 0 and not ending.is_late
    }
  }

  outcome = loan.run_sample(pool, request, progress => {
    tell(suite, match progress {
      :passed_over(number) => :passed_over(number)
      :borrowed => :borrowed
    })
  }) catch NoSandbox(e) {
    if e is :all_unusable { fail e }
    return :none_free
  }

  // Its sandbox will be inspected later, and may well be found messy.
  if outcome.is_messy is none and tasks.is_canceled() { fail Interrupted {} }
  :ended(Result.of(outcome.ending, outcome.is_messy == true))
}

fn tell(suite: net.Conn, notice: Notice) { suite.add("{json.encode(notice)}\n") }
