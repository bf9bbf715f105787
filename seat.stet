// The option that a settled agent holds, and its checks for a better one that's vacant.

import ./rewards { Tally }
import ./settings { Settings }
import ./trial { Trial }

pub type Seat {
  pub readonly option: Size,
  pub readonly collisions_in_a_row: Size = 0,
  rounds_until_check: Size,
  // The other option that the agent is away trying. It still holds its own.
  pub readonly check: Trial? = none,
}
  // A check never interrupts a run of collisions, so "in a row" means in consecutive rounds.
  claim if @check is not none { @collisions_in_a_row == 0 }

pub fn Seat.new(option: Size, settings: Settings) -> Seat {
  Seat { option, rounds_until_check: settings.check_interval }
}

// The option that the agent is using, which during a check isn't the one that it holds.
pub fn Seat.in_use(self) -> Size { @check?.option else @option }

pub fn Seat.choose(edit self, random: u64, tallies: [Tally], settings: Settings) -> Size {
  proved require @option < tallies.size

  if @check is none and @rounds_until_check == 0 and @collisions_in_a_row == 0 {
    @start_check(random, tallies, settings)
  }

  @in_use()
}

// Picks one of the options that might be better, if there are any, and a time for the next check.
fn Seat.start_check(edit self, random: u64, tallies: [Tally], settings: Settings) {
  proved require @option < tallies.size and @collisions_in_a_row == 0

  var candidates = List<Size>(), unused = random
  for option, tally in tallies {
    might_be_better = tally.count < settings.trusted_rewards or tally.beats(tallies[@option])
    if option != @option and might_be_better { candidates.push(option) }
  }

  if not candidates.is_empty() {
    @check = Trial.new(candidates[Int(random % u64(candidates.size))])
    unused /= u64(candidates.size)
  }

  // Agents that kept in step would collide on the same vacancy every time.
  early_by = Int(unused % u64(settings.check_interval / 2 + 1))
  @rounds_until_check = settings.check_interval - early_by
}

// Returns false if this is the collision at which the agent has to give up its option.
pub fn Seat.survive_collision(edit self, settings: Settings) -> Bool {
  if @check is not none {
    @check = none
    return true
  }

  if @collisions_in_a_row + 1 >= settings.collision_limit { return false }
  @collisions_in_a_row += 1
  @count_down()
  true
}

// The tallies already include this reward.
pub fn Seat.note_reward(edit self, tallies: [Tally], settings: Settings) {
  proved require @option < tallies.size and @in_use() < tallies.size

  @collisions_in_a_row = 0
  if edit @check is some(trial) {
    if not trial.note_reward(settings.confirm_rounds) { return }
    if tallies[trial.option].beats(tallies[@option]) { @option = trial.option }
    @check = none
  } else {
    @count_down()
  }
}

fn Seat.count_down(edit self) {
  if @rounds_until_check > 0 { @rounds_until_check -= 1 }
}
