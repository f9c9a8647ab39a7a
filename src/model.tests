// Plays drawn days in a pool's life on the real program and on a plain model of SPEC.md and
// NOTES.md, which shares no code with it.
import json
import server/scenarios { HostProcess, read_file, run_command, start_command, wait, write_file }
import ./main
import ./world { loads, pristine }

type Place = alps | oslo | rome
type Slot = first | second | third

// With so few costs, ties are common.
table Cost | seconds: Int {
  low      | 10
  high     | 20
  nothing  | 0
}

data Prices { load: Cost, remove: Cost }

// What a sample does to a region that it asked for.
table Harm | verb: Str | path: Str {
  litters  | "write"   | "tiles/2"
  changes  | "write"   | "index"
  deletes  | "remove"  | "tiles/1"
}

type Fate = returns | stays | is_killed | leaves_a_child
type Name = route | search | tiles
data Visit { name: Name, needs: [Bool; 3], harms: [Harm?; 3], litters: Bool, fate: Fate }

// What a suite's sample asks to keep: in each region the path that a harm would touch, and the file
// that it may leave beside them.
data Keeps { in_regions: [Harm?; 3], litter: Bool }

type Event =
  | finish(Slot)
  | kill(Slot)
  | end_child(Slot)
  | move_shell(Slot?)  // The owner's shell goes into a sandbox, or to the pool's own folder.
  | verify
  | resize(Slot)  // Makes it the last sandbox.
  | reprice(Place, Prices)
  | revise(Place)    // Changes its command.
  | withdraw(Place)  // Takes it out of pool.json, or puts it back.

data Turn { event: Event?, visit: Visit }

data Declared { place: Place, prices: Prices, version: Int = 0, is_listed: Bool = true }
data Held { place: Place, version: Int }

data Guest {
  visit: Visit,
  wanted: List<Declared>,
  preparation: Int,
  process: HostProcess,
  cue: Text,  // the file that its sample waits for
  is_of_suite: Bool = false,
  keep: List<Text> = [],
}

// A run whose sandbox has been verified, which puts it in the report.
data Past { guest: Guest, is_abandoned: Bool }

// A room that has a guest and isn't busy has been abandoned.
data Room {
  held: List<Held> = [],
  guest: Guest? = none,
  is_busy: Bool = false,
  has_child: Bool = false,  // whether its dead guest's child is still working there
}

const shell_pid = 9000

fn child_pid(at: Int) -> Int { 9001 + at }

data Model {
  declared: List<Declared>,
  size: Int = 3,
  rooms: List<Room> = List.filled(3, Room {}),
  shell_at: Int? = none,
  started: Int = 0,
  loads: List<Text> = [],
  past: List<Past> = [],
}

fn Declared.held(self) -> Held { Held { place: @place, version: @version } }

fn Guest.spoiled(self) -> List<Declared> {
  @wanted.filter(region => @visit.harms[Int(region.place)] is some(:changes | :deletes))
}

fn load_seconds(regions: [Declared]) -> Int { regions.sum(region => region.prices.load.seconds) }

// The paths to which its sample does this harm, and that count as its mess.
fn Guest.paths(self, harm: Harm) -> List<Text> {
  @visit.paths(@wanted, harm).filter(path => harm is :deletes or not @keep.has(path))
}

fn Keeps.paths(self) -> List<Text> {
  var paths = Place.all.filter_map(place => {
    @in_regions[Int(place)].map(harm => "{place.name}/{harm.path}")
  })

  if @litter { paths.push("out") }
  paths
}

// What its sample leaves at a path.
fn Guest.leaves(self, path: Text) -> Text? {
  if @visit.paths(@wanted, :deletes).has(path) { return none }
  if Harm.all.any(harm => @visit.paths(@wanted, harm).has(path)) { return "junk" }
  for region in @wanted {
    if path == "{region.place.name}/index" { return "1" }
    if path == "{region.place.name}/tiles/1" { return region.place.name }
  }

  none
}

fn Guest.check_kept(self) {
  name = @visit.name.name
  log = read_file("logs/{name}.log") else ""
  for path in @keep {
    expect read_file("logs/{name}.kept/{path}") == @leaves(path)
    expect log.contains("sandpool: couldn't keep {path}: ") == (@leaves(path) is none)
  }
}

fn Visit.paths(self, wanted: [Declared], harm: Harm) -> List<Text> {
  harmed = wanted.filter(region => @harms[Int(region.place)] == harm)
  var paths = harmed.map(region => "{region.place.name}/{harm.path}")
  if harm is :litters and @litters { paths.push("out") }
  paths
}

fn Model.write_config(self) {
  regions = @declared.filter(region => region.is_listed).map(region => {
    costs = "\"load_seconds\": {region.prices.load.seconds}, "
      + "\"remove_seconds\": {region.prices.remove.seconds}"
    "\{\"name\": \"{region.place.name}\", \"load\": \"fetch {region.version}\", {costs}}"
  })

  write_file("pool/pool.json", "\{\"sandboxes\": {@size}, \"regions\": [{regions.join(",")}]}")
}

fn Model.with_prices(prices: [Prices; 3]) -> Model {
  model = Model { declared: Place.all.map(place => Declared { place, prices: prices[Int(place)] }) }
  model.write_config()
  model
}

fn Room.lacks(self, wanted: [Declared]) -> List<Declared> {
  wanted.filter(region => not @held.has(region.held()))
}

fn Room.surplus(self, wanted: [Declared]) -> List<Held> {
  @held.filter(held => not wanted.any(region => region.held() == held))
}

fn Model.cost(self, room: Room, wanted: [Declared]) -> Int {
  var seconds = load_seconds(room.lacks(wanted))
  for held in room.surplus(wanted) {
    region = @declared[Int(held.place)]
    if region.is_listed { seconds += region.prices.remove.seconds }
  }

  seconds
}

// The processes that keep a room from being abandoned.
fn Model.holders(self, at: Int) -> List<Int> {
  var pids = List<Int>()
  if @rooms[at].guest is none or @rooms[at].is_busy { return pids }
  if @shell_at == at { pids.push(shell_pid) }
  if @rooms[at].has_child { pids.push(child_pid(at)) }
  pids
}

fn Model.is_free(self, at: Int) -> Bool { not @rooms[at].is_busy and @holders(at).is_empty() }

// What a run says if it finds nothing free.
fn Model.refusal(self) -> Text {
  var lines = ""
  for at in 0..@size {
    match @holders(at) {
      [] => {}
      [pid] => lines.add("sandpool: sandbox {at + 1} is held by process {pid}\n")
      [a, b, ..] => lines.add("sandpool: sandbox {at + 1} is held by processes {a}, {b}\n")
    }
  }

  "{lines}sandpool: no sandbox is free\n"
}

// Drops what the room's guest spoiled, and reports its run.
fn Model.verify(edit self, at: Int) {
  guest = @rooms[at].guest.take() else return
  @rooms[at].held.retain(held => not guest.spoiled().any(region => region.place == held.place))
  @past.push(Past { guest, is_abandoned: not @rooms[at].is_busy })
}

fn Model.choose(edit self, wanted: [Declared]) -> Int? {
  loop {
    var ranks = List<(Int, Int, Bool, Int)>()
    for at, room in @rooms[..@size] {
      if not @is_free(at) { continue }
      ranks.push((@cost(room, wanted), room.surplus(wanted).size, room.guest is not none, at))
    }

    (_, _, is_abandoned, best) = try ranks.min()
    if not is_abandoned { return best }
    @verify(best)
  }
}

fn sample_command(visit: Visit, wanted: [Declared], cue: Str) -> Text {
  steps = Harm.all.flat_map(harm => visit.paths(wanted, harm).map(path => "{harm.verb}={path}"))
  "sample where show {steps.join(" ")} await=/here/{cue}"
}

fn command_line(visit: Visit, wanted: [Declared], cue: Str) -> Text {
  options = wanted.map(region => "-r {region.place.name}")
  "run --name {visit.name.name} --wait 1s {options.join(" ")} {sample_command(visit, wanted, cue)}"
}

fn Model.wanted_by(self, visit: Visit) -> List<Declared> {
  @declared.filter(region => region.is_listed and visit.needs[Int(region.place)])
}

// What a sample prints if it has this room to itself.
fn view(at: Int, wanted: [Declared]) -> Text {
  "/here/pool/sandboxes/{at + 1}\n{pristine(wanted.map(region => region.place.name))}"
}

fn Model.admit(edit self, at: Int, guest: Guest) {
  for region in @rooms[at].lacks(guest.wanted) { @loads.push(region.place.name) }
  @rooms[at] = Room { held: guest.wanted.map(region => region.held()), guest, is_busy: true }
}

fn Model.start(edit self, visit: Visit) {
  wanted = @wanted_by(visit)
  @started += 1
  cue = "cue{@started}"
  process = start_command(command_line(visit, wanted, cue))
  wait(10s)

  at = @choose(wanted) else {
    expect process.exit_code() == 124 and process.stdout() == "" and process.stderr() == @refusal()
    return
  }

  expect process.stdout() == view(at, wanted)
  @admit(at, Guest { visit, wanted, preparation: @cost(@rooms[at], wanted), process, cue })
  match visit.fate {
    :returns => @finish(at)
    :stays => {}
    :is_killed => @kill(at)
    :leaves_a_child => {
      below = if wanted.first() is some(region) { "/{region.place.name}/tiles" } else { "" }
      world.enter(child_pid(at), "pool/sandboxes/{at + 1}{below}")
      @rooms[at].has_child = true
      @kill(at)
    }
  }
}

// A run repairs its sandbox by pool.json as it was when that run began.
fn Model.finish(edit self, at: Int) {
  Room { guest: some(guest), is_busy: true, .. } = copy @rooms[at] else return
  write_file(guest.cue, "")
  if guest.is_of_suite { wait(20s) } else { expect guest.process.wait_for_exit(1m) == 0 }
  guest.check_kept()

  @verify(at)
  @rooms[at].is_busy = false
  for region in guest.spoiled() {
    @rooms[at].held.push(region.held())
    @loads.push(region.place.name)
  }
}

fn Model.kill(edit self, at: Int) {
  Room { guest: some(guest), is_busy: true, .. } = @rooms[at] else return
  guest.process.signal(:kill)
  wait(5s)
  @rooms[at].is_busy = false
}

fn Model.apply(edit self, event: Event) {
  match event {
    :finish(slot) => @finish(Int(slot))
    :kill(slot) => @kill(Int(slot))
    :end_child(slot) => {
      world.end_process(child_pid(Int(slot)))
      @rooms[Int(slot)].has_child = false
    }
    :move_shell(slot) => {
      @shell_at = slot.map(room => Int(room))
      world.enter(shell_pid, if @shell_at is some(at) { "pool/sandboxes/{at + 1}" } else { "pool" })
    }
    :verify => {
      result = run_command("verify")
      expect result.exit_code == 0
      for at in 0..@size {
        expect result.stdout.lines()[at].ends_with(": busy") == not @is_free(at)
        if @is_free(at) { @verify(at) }
      }
    }
    :resize(last) => @size = Int(last) + 1
    :reprice(place, prices) => @declared[Int(place)].prices = prices
    :revise(place) => @declared[Int(place)].version += 1
    :withdraw(place) => @declared[Int(place)].is_listed = not @declared[Int(place)].is_listed
  }

  @write_config()
}

fn clock(seconds: Int) -> Text {
  sign = if seconds < 0 { "-" } else { "" }
  "{sign}0:{(seconds.abs() / 60).zero_pad(2)}:{(seconds.abs() % 60).zero_pad(2)}"
}

fn Past.reloading(self) -> Int {
  if @is_abandoned { 0 } else { load_seconds(@guest.spoiled()) }
}

fn Past.mess(self) -> List<Text> { Harm.all.flat_map(harm => @guest.paths(harm)) }

// `row` is the sample's line in the report, in words. A sample that was always tidy, and cost no
// reloading, has none.
fn check_row(row: [Text], runs: [Past]) {
  messy = runs.filter(run => not run.mess().is_empty())
  abandoned = runs.count(run => run.is_abandoned)
  reloading = runs.sum(run => run.reloading())
  if messy.is_empty() and abandoned == 0 and reloading == 0 {
    expect row.is_empty()
    return
  }

  paths = Harm.all.map(harm => "{runs.sum(run => run.guest.paths(harm).size)}").join(" ")
  expect row.size == 10
  expect row[1..9].join(" ") == "{runs.size} {messy.size} {abandoned} 0 {paths} {clock(reloading)}"
  expect if messy.last() is some(latest) { latest.mess().has(row[9]) } else { row[9] == "-" }
}

fn Model.check_report(self) {
  result = run_command("report")
  expect result.exit_code == 0 and result.stderr == ""
  lines = result.stdout.lines().map(line => line.words().map(word => copy word))

  from_scratch = @past.sum(run => load_seconds(run.guest.wanted))
  preparation = @past.sum(run => run.guest.preparation)
  reloading = @past.sum(run => run.reloading())
  times = [from_scratch, preparation, reloading, from_scratch - preparation - reloading]
  expect lines[0].join(" ") == "Runs {@past.size}"
  for at, seconds in times { expect lines[at + 1].last() == clock(seconds) }

  for name in Name.all {
    row = lines.first_where(words => words.first() == name.name) else []
    check_row(row, @past.filter(run => run.guest.visit.name == name))
  }
}

test "the pool does as a plain model does" (prices: [Prices; 3], turns: [Turn; 10]) with scenarios {
  set_time_limit(600s)
  world.with_pool(main.main, () => {
    var model = Model.with_prices(prices)
    for turn in turns {
      if turn.event is some(event) { model.apply(event) }
      model.start(turn.visit)
      expect loads() == model.loads.join(" ")
    }

    model.check_report()
    for at in 0..3 { model.finish(at) }
    for slot in Slot.all { model.apply(:end_child(slot)) }
    model.apply(:move_shell(none))
    model.apply(:resize(:third))
    model.apply(:verify)
    model.check_report()
  })
}

// A suite that's under way. Its samples wait for their cues, so their fates aren't used.
data Night { process: HostProcess, jobs: Int, waiting: List<Visit>, keeps: [Keeps; 3] }

fn Model.begin_suite(self, visits: [Visit], keeps: [Keeps; 3], jobs: Int) -> Night {
  samples = visits.map(visit => {
    wanted = @wanted_by(visit)
    command = sample_command(visit, wanted, visit.name.name).words().map(word => copy word)
    regions = wanted.map(region => copy region.place.name)
    keep = keeps[Int(visit.name)].paths()
    for path in keep {
      write_file("logs/{visit.name.name}.kept/{path}", "last night")
    }

    "\{\"name\": \"{visit.name.name}\", \"command\": {json.encode(command)}, "
      + "\"regions\": {json.encode(regions)}, \"keep\": {json.encode(keep)}}"
  })

  write_file("suite.json", "\{\"samples\": [{samples.join(",")}]}")
  Night { process: start_command("suite --jobs {jobs} suite.json"), jobs, waiting: visits, keeps }
}

// The position of the waiting sample that saves most, if a room is free.
fn Model.next_sample(self, waiting: [Visit]) -> Int? {
  var ranks = List<(Int, Int, Int)>()
  for position, visit in waiting {
    wanted = @wanted_by(visit)
    var costs = List<Int>()
    for at in 0..@size {
      if @is_free(at) { costs.push(@cost(@rooms[at], wanted)) }
    }

    cost = try costs.min()
    ranks.push((cost - load_seconds(wanted), cost, position))
  }

  (try ranks.min()).2
}

// The lines of a sample's log that the sample itself printed.
fn output_of(visit: Visit) -> Text {
  lines = (read_file("logs/{visit.name.name}.log") else "").lines()
  lines.filter(line => not line.starts_with("sandpool: ")).map(line => "{line}\n").join("")
}

// Checks that the suite starts just the samples that it can, each in the right room.
fn Model.catch_up(edit self, edit night: Night) {
  wait(8s)
  while @rooms.count(room => room.is_busy and room.guest?.is_of_suite == true) < night.jobs {
    visit = night.waiting.remove(@next_sample(night.waiting) else break)
    wanted = @wanted_by(visit)
    at = @choose(wanted) else panic("a room is free")
    expect output_of(visit) == view(at, wanted)
    @admit(at, Guest {
      visit,
      wanted,
      preparation: @cost(@rooms[at], wanted),
      process: night.process,
      cue: visit.name.name,
      is_of_suite: true,
      keep: night.keeps[Int(visit.name)].paths(),
    })
  }

  expect night.waiting.all(visit => output_of(visit) == "")
}

test "so does a suite, beside other runs" (
  prices: [Prices; 3],
  turns: [Turn; 3],
  drawn: [Visit; 3],
  keeps: [Keeps; 3],
  jobs: Slot,
  leaving: [Slot; 2],
) with scenarios {
  set_time_limit(600s)
  world.with_pool(main.main, () => {
    var model = Model.with_prices(prices)
    for turn in turns {
      if turn.event is some(event) { model.apply(event) }
      model.start(turn.visit)
    }

    visits = Name.all.map(name => Visit { ..drawn[Int(name)], name })
    var night = model.begin_suite(visits, keeps, Int(jobs) + 1)
    model.catch_up(edit night)

    // These let every sample through, even if only the first room is in use.
    var events = leaving.map(slot => Event.finish(slot))
    events.extend([:move_shell(none), :end_child(:first)])
    for _ in 0..=visits.size { events.extend(Slot.all.map(slot => Event.finish(slot))) }
    for event in events {
      if event is :finish(slot) and not model.rooms[Int(slot)].is_busy { continue }
      model.apply(event)
      model.catch_up(edit night)
    }

    results = visits.map(visit => {
      run = model.past.first_where(past => past.guest.cue == visit.name.name) else panic("it ran")
      is_messy = not run.mess().is_empty()
      "{visit.name.name}: pass{if is_messy { ", mess" } else { "" }}\n"
    })

    expect night.process.exit_code() == 0
    expect night.process.stdout() == "{results.join("")}3 of 3 passed\n"
    expect loads().words().list().sorted().join(" ") == model.loads.sorted().join(" ")
    model.check_report()
  })
}
