// sandpool lends prepared working folders to sample runs. This file has its command line.
import cli
import io
import settings
import sockets
import tasks
import ./damage { Damage }
import ./erasing
import ./history
import ./identity { Lost }
import ./keeping
import ./loan
import ./logs { Logs }
import ./pool { Pool }
import ./processes
import ./report { Report }
import ./sandbox { Sample, Sandbox }
import ./status
import ./suite
import ./worker

// Lends sandbox folders, loaded with map regions, to sample runs.
data Options {
  pool: cli.File?,  // the folder that holds pool.json (default: $SANDPOOL, or else ./pool)
  command: Action,
}

type Action =
  | run(program: Text, arguments: cli.Rest, RunOptions)  // run a sample in a sandbox
  | suite(file: cli.File, SuiteOptions)  // run all of the samples that a file lists
  | status  // list the sandboxes
  | report  // show the time saved, and which samples leave a mess
  | verify  // check every free sandbox now, and remove what is damaged
  | suite_worker(WorkerOptions)  // only for sandpool's own use

data RunOptions {
  regions: List<Text>,  // a region that the sample needs
  name: Text?,          // the sample's name in reports (default: its command line)
  wait: Duration?,      // give up if no sandbox is free for this long
  linger: Duration?,    // stop the processes that outlive the sample by this long
}

data SuiteOptions {
  jobs: Jobs?,         // run at most this many at once (default: the number of sandboxes)
  timeout: Duration?,  // stop a sample after this long, unless it has its own timeout_seconds
  logs: cli.File?,     // the folder for each sample's NAME.log (default: ./logs)
}

data WorkerOptions { logs: cli.File }

type Jobs = Int where it >= 1

Options is cli.Cli { pool as "--pool FOLDER", command as "COMMAND" }

RunOptions is cli.Cli {
  regions as "-r --region NAME",
  name as "--name NAME",
  wait as "--wait DURATION",
  linger as "--linger DURATION"
}

SuiteOptions is cli.Cli {
  jobs as "--jobs N", timeout as "--timeout DURATION", logs as "--logs FOLDER"
}

WorkerOptions is cli.Cli { logs as "--logs FOLDER" }

// As with env and timeout, these codes are unlikely to be mistaken for a sample's own.
const none_free: u8 = 124
const own_failure: u8 = 125

// A new command can't erase files or start a program without going through the functions that have
// claims about when they may.
claim never uses erasing.erase except [Sandbox.verify, Sandbox.erase_unlisted]
claim never uses erasing.erase except [Sandbox.erase_all]
claim never uses io.Folder.remove_tree except [erasing.erase]
claim never uses io.remove_tree

// Nor can it change a pool just by a path, which may have come to lead to another.
claim never uses io.save
claim never uses io.open_appender except [Sandbox.note, Logs.add]
claim never uses io.make_folders except [Logs.reserve, keeping.keep_file, keeping.remove_earlier]

claim never uses io.Folder.open_to_edit except [
  Sandbox.open_in_pool,
  Pool.open,
  io.sync_tree,
  keeping.keep_file,
  keeping.remove_earlier,
]

claim never uses Exec.spawn except [Sandbox.lend, Sandbox.load, processes.start_copy]
claim never uses Exec.replace
claim never uses programs except [Sandbox.lend, Sandbox.load, processes.socket_to_parent, suite.run]

const time_to_stop = processes.grace * 2

fn RunOptions.request(self, program: Str, arguments: [Text]) -> loan.Request {
  command_line = ([copy program] + arguments).join(" ")
  loan.Request {
    name: @name else command_line,
    sample: Sample { program, arguments, linger: @linger else forever },
    regions: @regions,
    wait: @wait else forever,
  }
}

fn SuiteOptions.request(self, file: cli.File, sandboxes: Int) -> suite.Request {
  suite.Request {
    file: file.path(),
    folder: "{file.setting().parent_folder()}",
    logs: @logs?.path() else "logs",
    jobs: @jobs else sandboxes,
    usual_limit: @timeout else forever,
  }
}

fn print_report(opened: Pool) {
  var report = Report.new()
  damaged = history.read(opened.layout.history(), entry => report.add(entry))
  if damaged > 0 {
    Log.line("sandpool: damaged lines left out of the history: {damaged}")
  }

  io.with_stdout(add => add(report.format()))
}

fn verify_all(opened: Pool) -> u8 {
  var exit_code: u8 = 0
  for number in 1..=opened.config.sandboxes {
    found = opened.verify(number) catch e {
      if tasks.is_canceled() or e is Lost(_) { fail e }
      exit_code = io.report(own_failure, "sandpool: sandbox {number} can't be repaired: {e}")
      continue
    }

    io.write_stdout("sandbox {number}: {describe(found)}\n")
  }

  exit_code
}

fn describe(verified: Damage?) -> Text {
  found = verified else return "busy"
  if found.differences.is_empty() and found.spoiled.is_empty() { return "intact" }
  "{found.differences}; {found.spoiled.size} of its regions dropped"
}

fn perform(top: Path, action: Action) -> u8 {
  match action {
    :run(program, arguments, options) => {
      request = options.request(program, arguments.texts())
      return loan.run_sample(Pool.open(top), request, _ => {}).ending.exit_code
    }
    :suite(file, options) => {
      opened = Pool.open(top)
      request = options.request(file, opened.config.sandboxes)
      return suite.run(opened, request)
    }
    :status => io.with_stdout(add => add(status.format(Pool.open(top).look())))
    :report => print_report(Pool.open(top))
    :verify => return verify_all(Pool.open(top))
    :suite_worker(options) => return worker.work(top, options.logs.path())
  }

  0
}

pub fn main() -> u8 {
  options = cli.read<Options>("sandpool") catch e { return cli.report(e) }
  top: Path = options.pool?.path() else settings.path("SANDPOOL") else "pool"

  // A signal cancels the work, which stops the sample and leaves its sandbox to be verified later.
  (exit_code, received) = sockets.until_signal([:int, :term, :hup, :quit], time_to_stop, () => {
    perform(top, options.command) catch e {
      if not tasks.is_canceled() { Log.line("sandpool: {e}") }
      if e is pool.NoSandbox(:all_busy | :held_up) { none_free } else { own_failure }
    }
  })

  if received is some(signal) { Signals.exit_with_signal(signal) }
  exit_code
}
