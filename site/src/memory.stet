// The latest rounds that a tab has seen, so that a reload or the Back button loses no work.
import json { Json }
import ./puzzle { Puzzle }
import ./round { Progress, Round }

// A museum's tab may stay open for months, so the oldest rounds have to go.
const capacity = 10

// The latest is first.
pub data Memory { rounds: List<Progress> = [] }
pub Memory is Json

pub fn Memory.keep(edit self, round: Round) {
  // The round comes back just as it is: its guess, its probes, its hints and its verdict.
  claim identical(@recall(round.puzzle), round)
  claim @rounds.size <= capacity

  @rounds.retain(other => other.puzzle != round.puzzle)
  @rounds.truncate(capacity - 1)
  @rounds.insert(0, round.progress())
}

// The round on this planet as it was left, or else a new one.
pub fn Memory.recall(self, puzzle: Puzzle) -> Round {
  claim result.puzzle == puzzle

  progress = @rounds.first_where(it => it.puzzle == puzzle) else return Round(puzzle)
  Round.resume(progress) else Round(puzzle)
}
