test "each result has its own words, and a messy pass is a pass" {
  results: List<Result?> = [
    Result.of(Ending { exit_code: 0 }, false),
    Result.of(Ending { exit_code: 0, left_processes: true }, true),
    Result.of(Ending { exit_code: 125 }, false),
    Result.of(Ending { exit_code: 0, is_late: true }, true),
    Result { verdict: :error },
    none,
  ]

  expect format(["a", "b", "c", "d", "e", "f"], results).lines() == [
    "a: pass",
    "b: pass, mess",
    "c: fail (exit 125)",
    "d: timeout, mess",
    "e: error",
    "f: unfinished",
    "2 of 6 passed",
  ]
}
