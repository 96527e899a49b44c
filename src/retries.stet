// Paces the attempts at a turn that a verdict is waiting for. The first two are due at once, and
// then the pause between them doubles. So a machine that was slow for a while gets another look,
// and one that stays slow wastes few turns.
import ./history { History }
import ./revisions { Revision }

// A revision has to be measured again, later than this turn.
pub data Needed { revision: Revision, after_turn: Size }

// Whether the attempts that are due at once have been made.
pub fn Needed.has_fallen_short(self, past: History) -> Bool { @attempts(past).size >= 2 }

pub fn Needed.is_due(self, past: History) -> Bool {
  claim result or past.turns_on(@revision).count(turn => turn > @after_turn) >= 2

  attempts = @attempts(past)
  first = attempts.first() else return true
  last = attempts[attempts.size - 1]
  past.turn_count - 1 - last >= last - first
}

fn Needed.attempts(self, past: History) -> List<Size> {
  past.turns_on(@revision).filter(turn => turn > @after_turn)
}
