// Where each of a suite's samples has got to. Each try at running one has a worker of its own, and
// this follows what the workers say.
import json { Json }
import ./results { Result }

// What a worker tells its suite.
pub type Notice =
  | passed_over(number: Int)  // That sandbox can't be repaired.
  | borrowed
  | none_free  // Its sample hasn't run, and it won't run it.
  | ended(Result)

pub Notice is Json

pub type Stage =
  | waiting
  | borrowing
  | running
  | turned_away  // It will wait again once its worker has gone.
  | finished(Result)

pub type Change = chosen | heard(Notice) | worker_gone

pub fn Stage.after(self, change: Change) -> Stage {
  // A result is final, and it's either what the worker said or an error.
  claim if self is :finished(_) { result == self }
  claim if result is :finished(given) and self is not :finished(_) {
    change == :heard(:ended(given)) or (change is :worker_gone and given.verdict is :error)
  }

  // No sample is left without a result or another turn.
  claim if change is :worker_gone { result is :finished(_) | :waiting }
  claim if self is :borrowing | :running and change is :heard(:ended(given)) {
    result == :finished(given)
  }

  // A sample only gets another turn if its worker had no sandbox, said so, and has gone.
  claim if result is :waiting {
    self is :waiting or (self is :turned_away and change is :worker_gone)
  }

  claim if result is :turned_away {
    self is :turned_away or (self is :borrowing and change is :heard(:none_free))
  }

  claim if result is :borrowing {
    self is :borrowing or (self is :waiting and change is :chosen)
  }

  claim if self is :waiting and change is :chosen { result is :borrowing }

  match (self, change) {
    (:waiting, :chosen) => :borrowing
    (:borrowing, :heard(:borrowed)) => :running
    (:borrowing, :heard(:none_free)) => :turned_away
    (:turned_away, :worker_gone) => :waiting
    (:borrowing | :running, :heard(:ended(given))) => :finished(given)
    (:borrowing | :running, :worker_gone) => :finished(Result { verdict: :error })
    else => self
  }
}

pub fn Stage.result(self) -> Result? {
  if self is :finished(given) { given } else { none }
}

// Until a sample has its sandbox, that would look free to the next.
pub fn has_room(stages: [Stage], jobs: Int) -> Bool {
  claim if result { stages.count(stage => stage is :borrowing | :running) < jobs }

  not stages.any(stage => stage is :borrowing | :turned_away)
    and stages.count(stage => stage is :borrowing | :running) < jobs
}
