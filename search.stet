// An agent's search for a free option among the best ones.

import ./settings { Positive }
import ./trial { Trial }

// With a right estimate, a search seldom collides this many times for each agent.
const collisions_per_agent = 4

pub type Search {
  // Every option, with the most promising first, as they stood when the search began.
  pub readonly ranking: List<Size>,
  agents: Positive,
  collisions: Size = 0,
  pub readonly trial: Trial? = none,
}
  claim @agents <= @ranking.size

pub fn Search.new(take ranking: List<Size>, agents: Positive) -> Search {
  proved require agents <= ranking.size

  Search { ranking, agents }
}

// How many of the best options to choose among. It starts at one for each agent, and grows as the
// search drags on, since the estimate may be too low and all of those may be taken.
fn Search.width(self) -> Positive {
  min(@agents + @collisions / (collisions_per_agent * @agents), @ranking.size)
}

// Stays with an option that's been free so far, and otherwise picks one of the best at random.
// Agents that went through them in a fixed order could collide with each other forever.
pub fn Search.choose(edit self, random: u64) -> Size {
  trial = @trial else Trial.new(@ranking[Int(random % u64(@width()))])
  @trial = trial
  trial.option
}

pub fn Search.note_collision(edit self) {
  @trial = none
  @collisions += 1
}

// Returns true if the option on trial has now been free for long enough to settle on.
pub fn Search.note_reward(edit self, confirm_rounds: Positive) -> Bool {
  proved require @trial is not none

  edit trial = @trial else panic("a round's outcome comes after its choice")
  trial.note_reward(confirm_rounds)
}
