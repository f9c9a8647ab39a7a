const pass = Result { verdict: :passed }
const failure = Result { verdict: :error }

fn follow(changes: [Change]) -> Stage {
  var stage = Stage.waiting
  for change in changes { stage = stage.after(change) }
  stage
}

test "a sample that was turned away gets another turn" {
  refused: List<Change> = [:chosen, :heard(:passed_over(1)), :heard(:none_free), :worker_gone]
  expect follow(refused) is :waiting
  expect follow(refused + [:chosen, :heard(:borrowed), :heard(:ended(pass)), :worker_gone])
    == :finished(pass)
}

test "one whose worker goes without a word doesn't, since it may have run" {
  expect follow([:chosen, :worker_gone, :chosen]) == :finished(failure)
  expect follow([:chosen, :heard(:borrowed), :worker_gone, :chosen]) == :finished(failure)
}

test "there's room below the number of jobs, once every chosen sample has its sandbox" {
  expect has_room([:running, :finished(pass), :waiting], 2)
  expect not has_room([:running, :running, :waiting], 2)
  expect not has_room([each(:borrowing, :turned_away), :waiting], 2)
}
