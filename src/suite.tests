// These tests run whole suites on a simulated machine.
import sim
import unix { SignalKind }
import server/scenarios {
  CommandResult, main_host, read_file, run_command, start_command, wait, write_file,
}
import ./main
import ./world { loads, pool_json, pristine }

fn with_sandboxes(count: Int, scene: fn()) {
  world.with_pool(main.main, () => {
    write_file("pool/pool.json", pool_json.replace(`"sandboxes": 2`, "\"sandboxes\": {count}"))
    scene()
  })
}

fn words(text: Str) -> List<Text> { text.words().map(word => copy word) }

// A sample that adds its name to the trace, and then follows `steps`.
fn sample(name: Str, regions: Str = "", steps: Str = "", timeout: F64? = none) -> Listed {
  command = words("sample trace={name} {steps}")
  Listed { name, command, regions: words(regions), timeout_seconds: timeout }
}

fn write_suite(samples: [Listed], file: Str = "suite.json") {
  write_file(file, "\{\"samples\": {json.encode(samples)}}")
}

// The samples that have started so far, in order.
fn started() -> Text { (read_file("trace") else "").words().list().join(" ") }

fn log_of(name: Str) -> Text? { read_file("logs/{name}.log") }

test "samples run in the order that saves most, and are listed in the file's" with scenarios {
  with_sandboxes(1, () => {
    write_file("pool/pool.json", (read_file("pool/pool.json") else "").replace(": 30", ": 0"))
    write_suite([
      sample("a", "alps"),
      sample("b", "oslo"),
      sample("c", "alps"),
      sample("d", "rome"),
      sample("e", "alps oslo"),
      sample("f", "oslo"),
    ])

    expect run_command("suite suite.json") == CommandResult {
      stdout: "a: pass\nb: pass\nc: pass\nd: pass\ne: pass\nf: pass\n6 of 6 passed\n",
      stderr: "b: pass\nf: pass\ne: pass\na: pass\nc: pass\nd: pass\n",
    }

    expect started() == "b f e a c d" and loads() == "oslo alps rome"
  })
}

test "each sample gets its own result and log, and the others go on" with scenarios {
  with_sandboxes(1, () => {
    write_file(
      "pool/pool.json",
      (read_file("pool/pool.json") else "").replace(
        `rome", "load": "fetch`,
        `rome", "load": "fetch complain=once exit=9`,
      ),
    )
    write_file("logs/reader.log", "last night's log, which was longer\n".repeat(9))
    write_suite([
      sample("hang", "alps", "write=alps/index sleep=30", timeout: 1.0),
      sample("reader", "alps", "read show complain exit=125"),
      sample("sailor", "rome"),
      sample("litter", "", "write=note"),
    ])

    expect run_command("suite suite.json", input: "not for the samples\n") == CommandResult {
      exit_code: 1,
      stdout: "hang: timeout, mess\nreader: fail (exit 125)\nsailor: error\nlitter: pass, mess\n"
        + "1 of 4 passed\n",
      stderr: "litter: pass, mess\nsailor: error\nhang: timeout, mess\nreader: fail (exit 125)\n",
    }

    expect log_of("reader") == "{pristine(["alps"])}oops\n"
    expect log_of("sailor") == "oops\nsandpool: loading rome failed with exit code 9\n"
    expect log_of("litter") == "sandpool: repairing a mess: 1 added, 0 changed, 0 missing\n"
    expect run_command("report").stdout.lines().last_items(2).map(row => words(row).join(" "))
      == ["hang 1 1 0 0 0 1 0 0:01:30 alps/index", "litter 1 1 0 0 1 0 0 0:00:00 note"]
  })
}

test "a mistake in the file is pointed out before anything runs" with scenarios {
  (second, reason) = each(
    (`"name": "lost", "regions": ["atlantis"]`, "pool.json has no region named atlantis"),
    (`"name": "fine"`, "two samples are named fine"),
    (`"name": "x", "timeout_seconds": 0`, `"samples[1].timeout_seconds": must be at least 1`),
    (
      `"name": "up", "keep": ["out/../../x"]`,
      `"samples[1].keep[0]": can't be empty, start or end with a slash, or have a .. part`,
    ),
  )
  with_sandboxes(1, () => {
    first = json.encode(sample("fine", "alps"))
    write_file("suite.json", "\{\"samples\": [{first}, \{\"command\": [\"sample\"], {second}}]}")
    write_file("logs/fine.log", "last night")
    result = run_command("suite suite.json")
    expect result.exit_code == 125 and result.stdout == "" and result.stderr.ends_with("{reason}\n")
    expect started() == "" and loads() == "" and log_of("fine") == "last night"
  })
}

test "so is a logs folder that can't be made, or fewer than one job" with scenarios {
  with_sandboxes(1, () => {
    write_suite([sample("a")])
    expect run_command("suite --logs suite.json/logs suite.json").exit_code == 125
    expect run_command("suite --jobs {each("0", "-1")} suite.json").exit_code == 2
    expect started() == ""
  })
}

test "samples are told the file's folder, and the logs go where they're sent" with scenarios {
  with_sandboxes(1, () => {
    write_file("other/pool.json", pool_json)
    write_suite([sample("..", "", "folders")], "night/suite.json")
    expect run_command("--pool other suite --logs out/night night/suite.json").exit_code == 0
    expect read_file("out/night/...log") == "/here/night\n/here/other\n"
  })
}

test "as many run at once as --jobs and the sandboxes allow" with scenarios {
  (option, names) =
    each(("", "a b c"), ("--jobs 1", "a"), ("--jobs 2", "a b"), ("--jobs 9", "a b c"))
  with_sandboxes(3, () => {
    write_suite(["a", "b", "c", "d"].map(name => sample(name, "", "sleep=20")))
    suite = start_command("suite {option} suite.json")
    wait(10s)
    expect started() == names
    states = run_command("status").stdout
    expect states.count("free") == 3 - words(names).size and states.contains("lent to a\n")
    expect suite.wait_for_exit(2m) == 0 and started() == "a b c d"
  })
}

test "a limit is the sample's own or else --timeout, and covers only its run" with scenarios {
  with_sandboxes(1, () => {
    _ = start_command("run sample sleep=30")
    wait(1s)
    write_suite([
      sample("slow-load", "alps oslo rome", "remove=alps remove=oslo"),
      sample("usual", "", "sleep=2"),
      sample("patient", "", "sleep=4", timeout: 5.0),
    ])

    expect run_command("suite --timeout 1s suite.json").stdout
      == "slow-load: pass, mess\nusual: timeout\npatient: pass\n2 of 3 passed\n"
  })
}

test "a sample is chosen by the sandbox that's free when it can start" with scenarios {
  with_sandboxes(2, () => {
    _ = start_command("run -r oslo sample sleep=3600")
    wait(5s)
    _ = start_command("run -r rome sample sleep=30")
    wait(5s)
    write_suite([sample("north", "oslo"), sample("south", "rome")])
    expect run_command("suite suite.json").exit_code == 0 and started() == "south north"
  })
}

test "a sample whose log can't be written is an error, and the others go on" with scenarios {
  with_sandboxes(1, () => {
    write_file("logs/a.log/in the way", "")
    write_suite([sample("a"), sample("b")])
    result = run_command("suite suite.json")
    expect result.stdout == "a: error\nb: pass\n1 of 2 passed\n" and started() == "b"
    expect result.stderr.starts_with("sandpool: can't write the log of a: ")
  })
}

const verifying_first = "sandpool: verifying sandbox 1, which wasn't left clean\n"

test "a held sandbox is waited for and then verified, and is spoken of once" with scenarios {
  with_sandboxes(1, () => {
    doomed = start_command("run --name doomed -r alps sample write=alps/index sleep=3600")
    wait(10s)
    doomed.signal(:kill)
    world.enter(9000, "pool/sandboxes/1")
    write_suite([sample("a"), sample("b", "alps", "show")])
    suite = start_command("suite suite.json")
    wait(10s)
    held = "sandpool: sandbox 1 is held by process 9000\n"
    expect started() == "" and log_of("a") == held and log_of("b") == held
    expect suite.stderr() == held

    world.end_process(9000)
    expect suite.wait_for_exit(1m) == 0 and suite.stderr() == "{held}b: pass\na: pass\n"
    expect log_of("a") == held and log_of("b") == "{held}{verifying_first}{pristine(["alps"])}"
  })
}

test "only the logs tell of a damaged record, or of a sandpool that holds up the pool"
    with scenarios {
  with_sandboxes(1, () => {
    write_file("pool/state/1.json", "\{")
    _ = start_command("where hold=pool/state/survey.lock", program: "sample")
    wait(1s)
    write_suite([sample("a")])
    expect run_command("suite suite.json").stderr == "a: pass\n"
    [held_up, damaged, _] = (log_of("a") else "").lines() else panic("it has three lines")
    expect held_up == "sandpool: another sandpool is holding up the pool"
    expect damaged.contains("is damaged")
  })
}

fn mount_in(number: Int) {
  write_file("pool/sandboxes/{number}/remote/thesis", "years of work")
  main_host().edit_disk(disk => disk.mount("pool/sandboxes/{number}/remote"))
}

test "a sandbox that can't be repaired stops deciding the order" with scenarios {
  with_sandboxes(2, () => {
    mount_in(1)
    write_suite([
      sample("a", "oslo", "sleep=9"),
      sample("b", "rome", "sleep=9"),
      sample("c", "alps oslo", "sleep=9"),
    ])

    expect run_command("suite suite.json").exit_code == 0 and started() == "a c b"

    // b tried it once and was turned away, and again when it was the cheaper of two.
    expect (log_of("b") else "").count("passing over sandbox 1") == 2
  })
}

test "if no sandbox can be repaired, or no record read, every sample is an error" with scenarios {
  is_mounted = each(false, true)
  with_sandboxes(2, () => {
    for number in 1..=2 {
      if is_mounted {
        mount_in(number)
      } else {
        write_file("pool/state/{number}.json/in the way", "")
      }
    }

    write_suite([sample("a"), sample("b")])
    expect run_command("suite suite.json") == CommandResult {
      exit_code: 1,
      stdout: "a: error\nb: error\n0 of 2 passed\n",
      stderr: "a: error\nb: error\n",
    }

    reason = if is_mounted { "no sandbox could be repaired" } else { "1.json" }
    expect ["a", "b"].all(name => (log_of(name) else "").contains(reason))
  })
}

test "a signal stops the running samples, and the results are still printed" with scenarios {
  (signal, code) = each(
    (SignalKind.int, 130),
    (SignalKind.term, 143),
    (SignalKind.hup, 129),
    (SignalKind.quit, 131),
  )
  with_sandboxes(2, () => {
    write_suite([
      sample("quick"),
      sample("slow", "", "write=out sleep=3600"),
      sample("slower", "", "sleep=7200"),
      sample("last"),
    ])

    suite = start_command("suite suite.json")
    wait(10s)
    suite.signal(signal)
    expect suite.wait_for_exit(1s) == code and suite.stderr() == "quick: pass\n"
    expect suite.stdout()
      == "quick: pass\nslow: unfinished\nslower: unfinished\nlast: unfinished\n1 of 4 passed\n"
    expect started() == "quick slow slower"
    expect run_command("status").stdout.count("abandoned by slow") == 2
  })
}

test "it ends a wait or a load too, and a sample that's being repaired has its result"
    with scenarios {
  (after, result) = each((5s, "unfinished"), (9s, "unfinished"), (13s, "pass, mess"))
  with_sandboxes(1, () => {
    _ = start_command("run sample sleep=9")
    wait(1s)
    write_suite([sample("a", "alps", "sleep=2 remove=alps/index")])
    suite = start_command("suite suite.json")
    wait(after)
    suite.signal(:term)
    expect suite.wait_for_exit(1s) == 143 and suite.stdout().lines()[0] == "a: {result}"
  })
}

test "killing a suite kills its samples" with scenarios {
  with_sandboxes(2, () => {
    write_suite(["a", "b", "c"].map(name => sample(name, "", "sleep=20 trace=late")))
    suite = start_command("suite suite.json")
    wait(10s)
    suite.signal(:kill)
    wait(1m)
    expect started() == "a b" and run_command("status").stdout.count("abandoned") == 2
  })
}

test "two suites and a run share a sandbox, and each sample runs once" with scenarios {
  set_time_limit(300s)
  with_sandboxes(1, () => {
    for pair in ["ab", "cd"] {
      samples = pair.chars.map(name => sample("{name}", "", "write={name} sleep=1 show"))
      write_suite(samples, "{pair}.json")
    }

    commands: [Str] = ["suite ab.json", "suite cd.json", "run sample write=e sleep=1 show"]
    ended = simulate(only: [], () => tasks.map_index(3, at => run_command(commands[at])))
    expect ended[0].stdout == "a: pass, mess\nb: pass, mess\n2 of 2 passed\n"
    expect ended[1].stdout == "c: pass, mess\nd: pass, mess\n2 of 2 passed\n"
    expect ended[2].stdout == "e junk\n"
    expect words(started()).sorted() == ["a", "b", "c", "d"]
    for name in ["a", "b", "c", "d"] {
      expect (log_of(name) else "").lines().filter(line => line.ends_with("junk"))
        == ["{name} junk"]
    }
  })
}

test "a sample that loses its sandbox to a run goes back to waiting" with scenarios {
  operation = each(1..=40)
  with_sandboxes(1, () => {
    write_suite([sample("north", "oslo"), sample("south", "rome")])
    (result, _) = sim.pause_at_file_operation(
      operation,
      20s,
      () => run_command("suite suite.json"),
      _ => start_command("run -r rome sample trace=rival sleep=60"),
    )

    expect result.stdout == "north: pass\nsouth: pass\n2 of 2 passed\n"

    // If the run gets in first, it leaves rome loaded, and south saves more.
    expect started() is "rival south north" | "north rival south" | "north south rival"
      | "north south"
  })
}

test "whatever fails, no sample runs twice, or passes unless it ran to its end" with scenarios {
  set_time_limit(300s)
  with_sandboxes(2, () => {
    write_suite([sample("good", "", "sleep=1 trace=done"), sample("bad", "", "exit=3")])
    result = simulate(except: [:power_loss], () => run_command("suite suite.json"))
    trace = words(started())
    expect ["good", "bad"].all(name => trace.count(word => word == name) <= 1)
    expect result.exit_code != 0 and not result.stderr.contains("bad: pass")
    if result.stderr.contains("good: pass") { expect trace.has("done") }
    if result.exit_code == 1 {
      expect result.stdout.lines().map(line => line.cut(':').0)[..2] == ["good", "bad"]
    }

    expect run_command("run --wait 1m sample show").stdout == ""
  })
}

fn Listed.keeping(self, paths: Str) -> Listed {
  keep = words(paths).map(path => listing.KeptPath.of(path) else panic("it's a path to keep"))
  Listed { ..self, keep }
}

test "files are kept however a sample ends, and are there when its result is" with scenarios {
  (steps, verdict) = each(("", "pass"), ("exit=3", "fail (exit 3)"), ("sleep=30", "timeout"))
  with_sandboxes(1, () => {
    write_suite([
      sample("a", "", "put=out/maps/1:one put=two:two {steps}", 1.0).keeping("two out/maps/1"),
      sample("b", "", "show sleep=60"),
    ])

    suite = start_command("suite --logs night suite.json")
    while suite.stderr() == "" { wait(10ms) }
    expect suite.stderr() == "a: {verdict}\n"
    expect read_file("night/a.kept/out/maps/1") == "one" and read_file("night/a.kept/two") == "two"

    _ = suite.wait_for_exit(2m)
    expect read_file("night/b.log") == ""
  })
}

test "last night's file is replaced, or removed if there's none tonight" with scenarios {
  with_sandboxes(1, () => {
    for name in ["route", "notes", "other"] { write_file("logs/a.kept/{name}", "last night") }
    write_suite([sample("a", "", "put=notes:new").keeping("route notes")])
    expect run_command("suite suite.json").stdout == "a: pass\n1 of 1 passed\n"
    expect read_file("logs/a.kept/route") is none and read_file("logs/a.kept/notes") == "new"
    expect read_file("logs/a.kept/other") == "last night"
    expect log_of("a")
      == "sandpool: couldn't keep route: \"pool/sandboxes/1/route\": no such file or folder\n"
  })
}

// The report's rows for the samples that leave a mess or cost reloading.
fn blamed() -> List<Text> {
  run_command("report").stdout.lines()[8..].map(row => words(row).join(" "))
}

test "a kept file isn't a mess, but anything else is, and the next sample finds neither"
    with scenarios {
  (steps, keep, mess) = each(
    ("put=out/a/b:x put=out/c:x put=alps/new/d:x", "out/a/b ./out//c alps/new/d", ""),
    ("", "alps/tiles/1", ""),
    ("put=route:x put=junk:x", "route", "1 0 0 0:00:00 junk"),
    ("put=out/a/b:x put=out/a/junk:x", "out/a/b", "1 0 0 0:00:00 out"),
    ("put=out/a:x", "out", "1 0 0 0:00:00 out"),
    ("put=out/a:x remove=out/a", "out/a", "1 0 0 0:00:00 out"),
    ("link=route", "route", "1 0 0 0:00:00 route"),
    ("put=blocked:x", "blocked", "1 0 0 0:00:00 blocked"),
    ("remove=alps/index", "alps/index", "0 0 1 0:01:30 alps/index"),
    ("remove=alps/index put=alps/index/a:x", "alps/index/a", "0 1 0 0:01:30 alps/index"),
  )
  with_sandboxes(1, () => {
    write_file("logs/a.kept/blocked/in the way", "")
    write_suite([sample("a", "alps", steps).keeping(keep), sample("b", "alps", "show")])
    expect run_command("suite suite.json").stdout
      == "a: pass{if mess == "" { "" } else { ", mess" }}\nb: pass\n2 of 2 passed\n"
    expect (log_of("a") else "").contains("repairing a mess") == (mess != "")
    expect blamed().join("") == if mess == "" { "" } else { "a 1 1 0 0 {mess}" }
    expect log_of("b") == pristine(["alps"])
  })
}

test "a loaded file that's changed and kept isn't a mess, but is loaded again" with scenarios {
  with_sandboxes(1, () => {
    write_suite([
      sample("a", "alps", "put=alps/index:mine").keeping("alps/index"),
      sample("b", "alps", "show"),
    ])

    expect run_command("suite suite.json").stdout == "a: pass\nb: pass\n2 of 2 passed\n"
    expect read_file("logs/a.kept/alps/index") == "mine" and log_of("b") == pristine(["alps"])
    expect loads() == "alps alps" and blamed() == ["a 1 0 0 0 0 0 0 0:01:30 -"]
    expect words(run_command("report").stdout.lines()[3]).last() == "0:01:30"
  })
}

test "suites that share a sandbox each keep their own samples' files" with scenarios {
  set_time_limit(300s)
  with_sandboxes(1, () => {
    names: [Str] = ["a", "b"]
    for name in names {
      write_suite(
        [sample(name, "", "put=out/map:{name} sleep=1").keeping("out/map")],
        "{name}.json",
      )
    }

    ended =
      simulate(only: [], () => tasks.map_index(2, at => run_command("suite {names[at]}.json")))
    for at, name in names {
      expect ended[at].stdout == "{name}: pass\n1 of 1 passed\n"
      expect read_file("logs/{name}.kept/out/map") == name
    }
  })
}

// A file is never a part of what was left. With a result it's tonight's, or else it's gone and the
// log says why.
fn expect_kept_or_explained(said: Str, paths: [Str]) {
  for path in paths {
    found = read_file("logs/a.kept/{path}")
    expect found is none or found == "tonight" or found == "last night"
    if (said.contains("a: pass") or said.contains("a: fail")) and found != "tonight" {
      log = log_of("a") else ""
      expect log.contains("couldn't keep {path}: ")
      expect found is none or log.contains("an earlier {path} may still be there")
    }
  }
}

fn write_suite_that_keeps() {
  for path in ["out/map", "gone"] { write_file("logs/a.kept/{path}", "last night") }
  write_suite([sample("a", "", "put=out/map:tonight").keeping("out/map gone")])
}

test "whatever fails, a kept file is whole, and last night's isn't taken for it" with scenarios {
  set_time_limit(300s)
  with_sandboxes(1, () => {
    write_suite_that_keeps()
    result = simulate(except: [:power_loss, :disk_full], () => run_command("suite suite.json"))
    expect_kept_or_explained(result.stderr, ["out/map", "gone"])
    expect run_command("run --wait 1m sample show").stdout == ""
  })
}

// The log is on the same disk, so it may have no room to say why.
test "if the disk fills, a file is kept whole or is gone by the time of the result" with scenarios {
  set_time_limit(300s)
  with_sandboxes(1, () => {
    write_suite_that_keeps()
    said = simulate(only: [:disk_full], () => run_command("suite suite.json")).stderr
    found = ["out/map", "gone"].map(path => read_file("logs/a.kept/{path}") else "none").join(", ")
    expect found == match said.lines().last() else "" {
      "a: pass" => "tonight, none"
      "a: error" => "last night, last night"
      else => "none, none"  // There was no room for the sample's file, or for its copy.
    }

    expect run_command("run --wait 1m sample show").stdout == ""
  })
}

test "a power cut after the result neither loses a kept file nor brings one back" with scenarios {
  with_sandboxes(1, () => {
    write_suite_that_keeps()
    expect run_command("suite suite.json").exit_code == 0
    scenarios.power_loss()
    expect read_file("logs/a.kept/out/map") == "tonight" and read_file("logs/a.kept/gone") is none
  })
}

test "a sample that's stopped before its files are kept is unfinished" with scenarios {
  set_time_limit(300s)
  operation = each(1..=480)
  with_sandboxes(1, () => {
    write_suite_that_keeps()
    suite = start_command("suite suite.json")
    (code, _) = sim.pause_at_file_operation(
      operation,
      1s,
      () => suite.wait_for_exit(1m),
      _ => suite.signal(:term),
    )

    expect code == 0 or operation < 480  // The last try comes after the suite has ended.
    expect not (log_of("a") else "").contains("couldn't keep out/map")
    expect not suite.stdout().contains("mess") and not suite.stdout().contains("error")
    expect_kept_or_explained(suite.stdout(), ["out/map", "gone"])
  })
}
