// A suite's workers, each under its sample's position in the suite's file. Dropping the crew kills
// them, and so their samples.
import conns { Conns }
import exec
import json
import sockets
import streams
import system
import tasks
import ./board { Change, Notice }
import ./processes { CannotStart }
import ./worker { Job }

type Member { child: exec.Child, lines: streams.LineReader }

pub type Crew { members: Map<Size, Member>, sockets: Conns<Size> }

pub fn Crew.new() -> Crew {
  no_limits = conns.Limits {
    max_unsent_bytes: system.no_limit,
    max_connections: system.no_limit,
    idle_timeout: forever,
    write_timeout: forever,
  }

  Crew { members: Map(), sockets: Conns.new(no_limits) }
}

pub fn Crew.is_empty(self) -> Bool { @members.is_empty() }

pub fn Crew.start(edit self, at: Size, job: Job, top: Path, logs: Path, log: Path) {
  (ours, theirs) = match Sockets.pair() {
    :ok(first, second) => (first, second)
    :failed(reason) => fail reason
  }

  child = match processes.start_copy(worker.arguments(logs), top, log, theirs.id()) {
    :started(started) => started
    :not_runnable => fail CannotStart { program: "sandpool", reason: none }
    :failed(reason) => fail CannotStart { program: "sandpool", reason }
  }

  if not @sockets.add(at, ours) { panic("a sample has one worker at a time") }
  @members[at] = Member { child, lines: streams.LineReader.new(system.no_limit) }
  _ = @sockets.send(at, "{json.encode(job)}\n")
}

// Each worker then stops its sample as a run does.
pub fn Crew.tell_to_stop(self) {
  for _, member in @members { _ = Exec.signal(member.child, :term, false) }
}

// `signal` is the one that killed the worker, if it's gone.
pub data News { at: Size, change: Change, signal: Int? = none }

// Waits for up to `patience`, and returns what the workers have said and which of them have gone.
pub fn Crew.wait(edit self, patience: Duration) -> List<News> {
  tasks.limit_waits(patience, () => @sockets.wait())
  var news = List<News>()
  while @sockets.next() is some(event) {
    match take event {
      :data(at, bytes) => for notice in @hear(at, bytes) {
        news.push(News { at, change: :heard(notice) })
      }
      :read_closed(at) => @sockets.abort(at)
      :closed(at, _) => news.push(News { at, change: :worker_gone, signal: @dismiss(at) })
      :accepted(..) | :writable(_) => {}
    }
  }

  news
}

fn Crew.hear(edit self, at: Size, take bytes: List<u8>) -> List<Notice> {
  edit member = @members.get(at) else panic("each socket has a member")
  var notices = List<Notice>()
  while member.lines.next_from_buffer(edit bytes, false) {
    notices.push(json.decode<Notice>(member.lines.line()))
  }

  notices
}

// A worker closes its socket as it exits. Returns the signal that killed it.
fn Crew.dismiss(edit self, at: Size) -> Int? {
  member = @members.swap_remove(at) else panic("each socket has a member")
  if exec.wait_for_end(member.child) is :killed(signal) { signal } else { none }
}
