// How a suite's samples ended, and the lines that say so.
import json { Json }
import ./processes { Ending }

pub type Verdict = passed | failed(exit_code: u8) | timed_out | error

pub data Result { verdict: Verdict, is_messy: Bool = false }

pub Result is Json

pub fn Result.of(ending: Ending, is_messy: Bool) -> Result {
  // A mess doesn't cost a sample its pass, and no exit code excuses it for being late.
  claim (result.verdict is :passed) == (ending.exit_code == 0 and not ending.is_late)
  claim (result.verdict is :timed_out) == ending.is_late
  claim if result.verdict is :failed(exit_code) { exit_code == ending.exit_code }
  claim result.verdict is not :error and result.is_messy == is_messy

  verdict: Verdict = match (ending.is_late, ending.exit_code) {
    (true, _) => :timed_out
    (false, 0) => :passed
    (false, exit_code) => :failed(exit_code)
  }

  Result { verdict, is_messy }
}

pub fn line(name: Str, result: Result?) -> Text {
  known = result else return "{name}: unfinished"
  words = match known.verdict {
    :passed => "pass"
    :failed(exit_code) => "fail (exit {exit_code})"
    :timed_out => "timeout"
    :error => "error"
  }

  "{name}: {words}{if known.is_messy { ", mess" } else { "" }}"
}

pub fn count_passed(results: [Result?]) -> Size {
  results.count(result => result is some(known) and known.verdict is :passed)
}

// What a suite prints at the end.
pub fn format(names: [Text], results: [Result?]) -> Text {
  require names.size == results.size

  var text = ""
  for at, result in results { text.add("{line(names[at], result)}\n") }
  "{text}{count_passed(results)} of {results.size} passed\n"
}
