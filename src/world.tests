// A simulated machine with a pool on it, and stand-ins for the programs that sandpool starts.
import file_details
import io
import system
import tasks
import server/scenarios { read_file, run_command }

pub const pool_json = """
  \{"sandboxes": 2, "regions": [
    \{"name": "alps", "load": "fetch", "load_seconds": 90, "remove_seconds": 30},
    \{"name": "oslo", "load": "fetch", "load_seconds": 20, "remove_seconds": 1},
    \{"name": "rome", "load": "fetch", "load_seconds": 40, "remove_seconds": 2}
  ]}
  """

pub fn with_pool(main: concurrent fn() -> u8, scene: fn()) {
  scenarios.run(
    main,
    autostart: false,
    files: [("pool/pool.json", pool_json), ("loads", "")],
    other_programs: program => if program == "/proc/self/exe" { main() } else { play(program) },
    scene,
  )
}

// The regions that have been loaded so far, in order.
pub fn loads() -> Text {
  (read_file("loads") else panic("it's made at the start")).trim()
}

// The simulated machine has no /proc, so this shows a process there that's working in `folder`.
pub fn enter(pid: Int, folder: Str) {
  expect run_command("where enter={pid}:/here/{folder}", program: "sample").exit_code == 0
}

pub fn end_process(pid: Int) {
  expect run_command("where remove=/proc/{pid}", program: "sample").exit_code == 0
}

fn play(program: Str) -> u8 {
  (if program == "sh" { loader() } else { sample() }) catch e { io.report(99, "{program}: {e}") }
}

// Takes two seconds, and fails halfway if there's a file named offline. It ends with any steps that
// are in its command, as in `fetch write=../alps/index`.
fn loader() -> u8 {
  region = Env.get("SANDPOOL_REGION") else panic("a loader is told its region")
  io.make_folders("tiles", durable: false)
  io.save("tiles/1", "{region}", durable: false)
  _ = tasks.sleep(2s)
  if io.exists("/here/offline") { return 7 }

  io.save("index", "1", durable: false)
  io.update("/here/loads", before => concat([before else [], "{region} "]))
  perform("{Env.args()[1]}".words().filter(word => word.has('=')).map(word => copy word))
}

// What a sample's `show` prints in a sandbox that has just these regions, as they were loaded.
pub fn pristine(regions: [Str]) -> Text {
  regions.map(name => "{name}/\n{name}/index 1\n{name}/tiles/\n{name}/tiles/1 {name}\n").join("")
}

fn show() {
  for entry in io.walk(".", _ => true) {
    is_file = entry.stat.kind is :file
    Console.print(if is_file { "{entry.name} {io.read_text(entry.path)}" } else { "{entry.name}/" })
  }
}

fn print_folders() {
  for folder in [Env.get("SANDPOOL_SUITE"), Env.get("SANDPOOL")] {
    Console.print("{folder else ""}")
  }
}

fn await_file(path: Path) {
  while not io.exists(path) and tasks.sleep(10s) is :woke {}
}

fn hold_for_a_minute(path: Path) {
  _lock = io.lock(path)
  _ = tasks.sleep(1m)
}

fn set_working_folder(operand: Str) {
  (pid, some(folder)) = operand.cut(':') else panic("no folder")
  process = system.any_path("/proc/{pid}")
  io.remove_tree(process)
  io.make_folders(process)
  file_details.make_symlink(system.any_path(folder), "{process}/cwd")
}

// Saves a file that's given as PATH:TEXT, and makes its folders.
fn put(operand: Str) {
  (path, some(text)) = operand.cut(':') else panic("no text")
  if path.cut_last('/') is (above, some(_)) {
    io.make_folders(system.any_path(above), durable: false)
  }

  io.save(system.any_path(path), text, durable: false)
}

fn two_paths(operand: Str) -> (Path, Path) {
  (first, some(second)) = operand.cut(':') else panic("no second path")
  (system.any_path(first), system.any_path(second))
}

// Makes a link that's given as LINK:TARGET, in place of any earlier one.
fn point(operand: Str) {
  (link, target) = two_paths(operand)
  io.remove(link)
  file_details.make_symlink(target, link)
}

fn move(operand: Str) {
  (from, to) = two_paths(operand)
  io.rename(from, to)
}

fn sample() -> u8 { perform(Env.args().map(step => "{step}")) }

// Follows steps such as sleep=5 or exit=3, and returns the exit code.
fn perform(steps: [Text]) -> u8 {
  for step in steps {
    (verb, operand) = step.cut('=')
    match (verb, operand) {
      ("where", none) => Console.print(io.real_path("."))
      ("show", none) => show()
      ("sync", none) => io.sync_tree(".")
      ("write", some(path)) => io.save(system.any_path(path), "junk", durable: false)
      ("put", some(file)) => put(file)
      ("remove", some(path)) => io.remove_tree(system.any_path(path), durable: false)
      ("forbid", some(path)) => file_details.chmod(system.any_path(path), 0)
      ("link", some(path)) => file_details.make_symlink("/here/home", system.any_path(path))
      ("point", some(link)) => point(link)
      ("move", some(paths)) => move(paths)
      ("sleep", some(seconds)) => _ = tasks.sleep(1s * (seconds.to_int() else panic("no number")))
      ("await", some(path)) => await_file(system.any_path(path))
      ("hold", some(path)) => hold_for_a_minute(system.any_path(path))
      ("enter", some(place)) => set_working_folder(place)
      ("folders", none) => print_folders()
      ("read", none) => io.write_stdout(io.read_stdin())
      ("complain", _) => io.print_error("oops")
      ("trace", some(name)) => io.append_lines("/here/trace", "{name}\n")
      ("exit", some(code)) => return u8(code.to_int() else panic("no number"))
      else => panic("unknown step {step}")
    }
  }

  0
}
