// The option that a settled agent holds, and its checks for a better one that's vacant.

import ./rewards { Tally }
import ./settings { Settings }
import ./trial { Trial }
import ./waits { Countdown, draw_own_delay, draw_request_delay, draw_wait }

pub type Seat {
  pub readonly option: Size,
  // This comes from the size of the crowd, and limits both kinds of delay.
  pub readonly longest_delay: Size,
  pub readonly activity: Activity = :staying(Stay {}),
  // The delay of the agent's own next check, which is drawn when a wait is over. It outlasts a
  // requested check, or even rare requests could keep starting it over.
  pub readonly own_delay: Countdown = :undrawn,
}

// An agent that's away checking another option still holds its own.
pub type Activity = staying(Stay) | checking(Trial)

// A spell on the held option, which lasts until a check starts.
pub data Stay {
  next_check: NextCheck = :own(:undrawn),
  collisions_in_a_row: Size = 0,
  // Whether the latest round ended a check that didn't move the agent.
  is_just_back: Bool = false,
}

// A request takes the place of the agent's own check, and of what's left of the wait for it.
pub type NextCheck = own(wait: Countdown) | requested(option: Size, delay: Countdown)

pub fn Stay.request_delay(self) -> Countdown {
  if @next_check is :requested(_, delay) { delay } else { :undrawn }
}

// Ends a round on the held option.
fn Stay.tick(edit self) {
  @is_just_back = false
  match edit @next_check {
    :own(wait) => wait.tick()
    :requested(_, delay) => delay.tick()
  }
}

// Whether a seat names only options that exist, checks only other ones, and is still held.
pub spec fn Seat.fits(self, settings: Settings) -> Bool {
  @option < settings.options and match @activity {
    :staying(stay) => stay.collisions_in_a_row < settings.collision_limit
      and if stay.next_check is :requested(other, _) {
        other < settings.options and other != @option
      }
    :checking(trial) => trial.option < settings.options and trial.option != @option
  }
}

pub fn Seat.new(option: Size, longest_delay: Size) -> Seat { Seat { option, longest_delay } }

// The option that the agent is using, which during a check isn't the one that it holds.
pub fn Seat.in_use(self) -> Size {
  if @activity is :checking(trial) { trial.option } else { @option }
}

// A request that replaces another keeps its delay, so that asking again never puts a check off.
pub fn Seat.request_check(edit self, option: Size) {
  proved require @activity is :staying(_)

  if edit @activity is :staying(stay) { stay.next_check = :requested(option, stay.request_delay()) }
}

// Draws any wait or delay that begins now, starts any check that's ready, and returns the option to
// use.
pub fn Seat.choose(
  edit self,
  random: u64,
  tallies: [Tally],
  now: Size,
  settings: Settings,
) -> Size {
  proved require @option < tallies.size

  if edit @activity is :staying(stay) {
    match edit stay.next_check {
      :own(wait) => {
        if wait is :undrawn { wait = draw_wait(random, settings) }
        if not wait.is_over() { return @option }
        @take_own_turn(random, tallies, now, settings)
      }
      :requested(option, delay) => {
        if delay is :undrawn { delay = draw_request_delay(random, @longest_delay) }
        if not delay.is_over() { return @option }
        check = Trial.new(option)
        if @can_leave() { @activity = :checking(check) }
      }
    }
  }

  @in_use()
}

// A check never interrupts a run of collisions, so "in a row" means in consecutive rounds. Nor does
// it come straight after another, or the agent might never learn that its option has been taken.
fn Seat.can_leave(self) -> Bool {
  @activity is :staying(stay) and stay.collisions_in_a_row == 0 and not stay.is_just_back
}

// Follows a wait with a delay, and that with a check, or with a new wait if no option deserves one.
fn Seat.take_own_turn(edit self, random: u64, tallies: [Tally], now: Size, settings: Settings) {
  proved require @option < tallies.size

  // Finding the candidates reads every tally, so it's only done as the delay begins and as it ends,
  // and just once if that's in the same round.
  var already_found: List<Size>? = none
  if @own_delay is :undrawn {
    found = @worth_checking(tallies, now, settings)
    @own_delay = draw_own_delay(random, @longest_delay, found.size, settings)
    already_found = found
  }

  if not (@own_delay.is_over() and @can_leave()) { return }
  candidates = already_found else @worth_checking(tallies, now, settings)
  @own_delay = :undrawn
  @activity = if candidates.is_empty() {
    :staying(Stay { next_check: :own(draw_wait(random, settings)) })
  } else {
    :checking(Trial.new(candidates[Int(random % u64(candidates.size))]))
  }
}

// The other options that look better than the held one, or that the agent can't judge.
fn Seat.worth_checking(self, tallies: [Tally], now: Size, settings: Settings) -> List<Size> {
  proved require @option < tallies.size

  claim every option in result { option < tallies.size }
  claim every option, tally in tallies {
    result.has(option)
      == (option != @option and (tally.is_in_doubt(now, settings) or tally.beats(tallies[@option])))
  }

  var options = List<Size>()
  for option, tally in tallies {
    if option == @option { continue }
    if tally.is_in_doubt(now, settings) or tally.beats(tallies[@option]) { options.push(option) }
  }

  options
}

// Returns false if this is the collision at which the agent has to give up its option.
pub fn Seat.survive_collision(edit self, settings: Settings) -> Bool {
  match edit @activity {
    :staying(stay) => {
      if stay.collisions_in_a_row + 1 >= settings.collision_limit { return false }
      stay.collisions_in_a_row += 1
      stay.tick()
      @own_delay.tick()
    }
    :checking(_) => @come_back()
  }

  true
}

// The tallies already include this reward.
pub fn Seat.note_reward(edit self, tallies: [Tally], settings: Settings) {
  proved require @option < tallies.size and @in_use() < tallies.size

  match edit @activity {
    :staying(stay) => {
      stay.collisions_in_a_row = 0
      stay.tick()
      @own_delay.tick()
    }
    :checking(trial) => if not tallies[trial.option].beats(tallies[@option]) {
      // Going back at once leaves a rival less time to mistake the held option for a free one.
      @come_back()
    } else if trial.note_reward(settings.confirm_rounds) {
      self = Seat.new(trial.option, @longest_delay)
    }
  }
}

fn Seat.come_back(edit self) { @activity = :staying(Stay { is_just_back: true }) }
