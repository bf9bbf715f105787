// An option that an agent is trying, and how many rounds in a row it has been free. One free round
// isn't enough to go by, since the option's holder may be away on a check.

import ./settings { Positive }

pub type Trial { pub readonly option: Size, pub readonly free_rounds: Size = 0 }

pub fn Trial.new(option: Size) -> Trial { Trial { option } }

// Returns true if the option has now been free for long enough to take.
pub fn Trial.note_reward(edit self, confirm_rounds: Positive) -> Bool {
  @free_rounds += 1
  @free_rounds >= confirm_rounds
}
