// sandpool lends prepared working folders to sample runs. This file has its command line.
import cli
import io
import settings
import ./pool { Pool }
import ./status

// Lends sandbox folders, loaded with map regions, to sample runs.
data Options {
  pool: cli.File?,  // the folder that holds pool.json (default: $SANDPOOL, or else ./pool)
  command: Action,
}

type Action =
  | status  // list the sandboxes

Options is cli.Cli { pool as "--pool FOLDER", command as "COMMAND" }

// As with env and timeout, this code is unlikely to be mistaken for a sample's own.
const own_failure: u8 = 125

fn perform(top: Path, action: Action) -> u8 {
  opened = Pool.open(top)
  match action {
    :status => io.with_stdout(add => add(status.format(opened.look())))
  }

  0
}

fn main() -> u8 {
  options = cli.read<Options>("sandpool") catch e { return cli.report(e) }
  {
    perform(options.pool?.path() else settings.path("SANDPOOL") else "pool", options.command)
  } catch e {
    io.report(own_failure, "sandpool: {e}")
  }
}
