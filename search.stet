// An agent's search for a free option among the best ones.

import ./settings { Positive }
import ./trial { Trial }

// With a right estimate, a search seldom collides this many times for each agent.
const collisions_per_agent = 4

// An option that has paid this many rounds in a row probably has no holder, so the seeker has a
// foothold there. If it left at the first collision, each seeker in a crowd would dislodge others,
// and none would last through a long confirmation.
const foothold_rounds = 3

// A foothold is lost at this many collisions in a row. That's below the advised `collision_limit`,
// so a holder that comes back from a check outlasts the seeker.
const foothold_collision_limit = 3

pub type Search {
  // Every option, with the most promising first, as they stood when the search began.
  pub readonly ranking: List<Size>,
  agents: Positive,
  collisions: Size = 0,
  pub readonly trial: Trial? = none,
  // How many more collisions in a row the seeker will stay through, if it has a foothold.
  collisions_to_spare: Size? = none,
}
  claim @agents <= @ranking.size

pub fn Search.new(take ranking: List<Size>, agents: Positive) -> Search {
  proved require agents <= ranking.size

  Search { ranking, agents }
}

// How many of the best options to choose among. It starts at one for each agent, and grows as the
// search drags on, since the estimate may be too low and all of those may be taken.
fn Search.width(self) -> Positive {
  min(@agents + @collisions / (collisions_per_agent * @agents), @ranking.size)
}

// Stays with the option that's on trial, and otherwise picks one of the best at random.
// Agents that went through them in a fixed order could collide with each other forever.
pub fn Search.choose(edit self, random: u64) -> Size {
  trial = @trial else Trial.new(@ranking[Int(random % u64(@width()))])
  @trial = trial
  trial.option
}

// Confirming always starts over, even if the seeker stays where it is.
pub fn Search.note_collision(edit self) {
  @collisions += 1
  if @trial is some(trial) and @collisions_to_spare is some(spare) and spare > 0 {
    @trial = Trial.new(trial.option)
    @collisions_to_spare = spare - 1
  } else {
    @trial = none
    @collisions_to_spare = none
  }
}

// Returns true if the option on trial has now been free for long enough to settle on.
pub fn Search.note_reward(edit self, confirm_rounds: Positive) -> Bool {
  proved require @trial is not none

  edit trial = @trial else panic("a round's outcome comes after its choice")
  is_confirmed = trial.note_reward(confirm_rounds)
  if @collisions_to_spare is not none or trial.free_rounds >= foothold_rounds {
    @collisions_to_spare = foothold_collision_limit - 1
  }

  is_confirmed
}
