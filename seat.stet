// The option that a settled agent holds, and its checks for a better one that's vacant.

import ./rewards { Tally }
import ./settings { Settings }
import ./trial { Trial }
import ./waits { draw_own_delay, draw_request_delay, draw_wait }

pub type Seat {
  pub readonly option: Size,
  // The most rounds by which a check that's due is delayed, to keep out of the way of rivals'
  // checks.
  pub readonly longest_delay: Size,
  pub readonly collisions_in_a_row: Size = 0,
  // This is none until the next round on the held option, whose random number decides it.
  pub readonly rounds_until_check: Size? = none,
  // What's left of the delay of the agent's own next check, once that has fallen due. It outlasts a
  // requested check, or even rare requests could keep starting it over.
  pub readonly own_delay: Size? = none,
  // The other option that the agent is away trying. It still holds its own.
  pub readonly check: Trial? = none,
  // The option that the caller wants checked, until that check starts.
  pub readonly requested: Size? = none,
  // What's left of that check's delay. The first new choice after the request draws it.
  pub readonly request_delay: Size? = none,
  // Whether the latest round ended a check that didn't move the agent.
  pub readonly is_just_back: Bool = false,
}
  claim if @check is not none { @can_leave() }
  // A request stays due until its check starts, and no longer.
  claim if @requested is not none { @rounds_until_check == 0 and @check is none }
  claim if @requested is none { @request_delay is none }

pub fn Seat.new(option: Size, longest_delay: Size) -> Seat { Seat { option, longest_delay } }

// The option that the agent is using, which during a check isn't the one that it holds.
pub fn Seat.in_use(self) -> Size { @check?.option else @option }

// A check never interrupts a run of collisions, so "in a row" means in consecutive rounds. Nor does
// it come straight after another, or the agent might never learn that its option has been taken.
fn Seat.can_leave(self) -> Bool { @collisions_in_a_row == 0 and not @is_just_back }

// Ends the wait. A request that replaces another keeps its delay, so that asking again never puts a
// check off.
pub fn Seat.request_check(edit self, option: Size) {
  proved require @check is none

  @requested = option
  @rounds_until_check = 0
}

pub fn Seat.choose(
  edit self,
  random: u64,
  tallies: [Tally],
  now: Size,
  settings: Settings,
) -> Size {
  proved require @option < tallies.size

  if @check is some(trial) { return trial.option }
  if @rounds_until_check == 0 {
    next = if @requested is none {
      @take_own_turn(random, tallies, now, settings)
    } else {
      @take_request(random)
    }

    if next is some(option) {
      @check = Trial.new(option)
      return option
    }
  }

  if @rounds_until_check is none { @rounds_until_check = draw_wait(random, settings) }

  @option
}

// Returns the requested option, if its check can start now.
fn Seat.take_request(edit self, random: u64) -> Size? {
  proved require @requested is not none

  if @request_delay is none { @request_delay = draw_request_delay(random, @longest_delay) }
  if not @can_leave_after(@request_delay) { return none }
  @request_delay = none
  @rounds_until_check = none
  @requested.take()
}

// Once the wait is over, returns an option that's worth checking, if a check can start now.
fn Seat.take_own_turn(
  edit self,
  random: u64,
  tallies: [Tally],
  now: Size,
  settings: Settings,
) -> Size? {
  proved require @option < tallies.size and @requested is none

  // Finding the candidates reads every tally, so it isn't done in each round of a delay.
  if @own_delay is not none and not @can_leave_after(@own_delay) { return none }
  candidates = @worth_checking(tallies, now, settings)
  if @own_delay is none {
    @own_delay = draw_own_delay(random, @longest_delay, candidates.size, settings)
  }

  if not @can_leave_after(@own_delay) { return none }
  @own_delay = none
  @rounds_until_check = none
  if candidates.is_empty() { none } else { candidates[Int(random % u64(candidates.size))] }
}

fn Seat.can_leave_after(self, delay: Size?) -> Bool { delay == 0 and @can_leave() }

// The other options that look better than the held one, or that the agent can't judge.
fn Seat.worth_checking(self, tallies: [Tally], now: Size, settings: Settings) -> List<Size> {
  proved require @option < tallies.size

  claim every option in result { option < tallies.size }
  claim every option, tally in tallies {
    result.has(option)
      == (option != @option
        and (is_in_doubt(tally, now, settings) or tally.beats(tallies[@option])))
  }

  var options = List<Size>()
  for option, tally in tallies {
    might_be_better = is_in_doubt(tally, now, settings) or tally.beats(tallies[@option])
    if option != @option and might_be_better { options.push(option) }
  }

  options
}

// Whether an option's remembered rewards are too old or too few to judge it by.
fn is_in_doubt(tally: Tally, now: Size, settings: Settings) -> Bool {
  tally.is_stale(now) or tally.remembered() < settings.enough_rewards()
}

// Returns false if this is the collision at which the agent has to give up its option.
pub fn Seat.survive_collision(edit self, settings: Settings) -> Bool {
  if @check is not none {
    @come_back()
    return true
  }

  if @collisions_in_a_row + 1 >= settings.collision_limit { return false }
  @collisions_in_a_row += 1
  @count_down()
  true
}

// The tallies already include this reward.
pub fn Seat.note_reward(edit self, tallies: [Tally], settings: Settings) {
  proved require @option < tallies.size and @in_use() < tallies.size

  @collisions_in_a_row = 0
  if edit @check is some(trial) {
    if not tallies[trial.option].beats(tallies[@option]) {
      // Going back at once leaves a rival less time to mistake the held option for a free one.
      @come_back()
    } else if trial.note_reward(settings.confirm_rounds) {
      self = Seat.new(trial.option, @longest_delay)
    }
  } else {
    @count_down()
  }
}

fn Seat.come_back(edit self) {
  @check = none
  @is_just_back = true
}

// Ends a round on the held option.
fn Seat.count_down(edit self) {
  @is_just_back = false
  tick(edit @rounds_until_check)
  tick(edit @own_delay)
  tick(edit @request_delay)
}

fn tick(edit left: Size?) {
  if left is some(rounds) and rounds > 0 { left = rounds - 1 }
}
