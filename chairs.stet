// Lets agents that can't talk learn which options are best, and settle on different ones.
//
// Each agent has its own Agent. In every round it calls `choose`, uses that option, and tells
// `observe` whether it got a reward or collided with another agent.
//
// All that's `pub` in this file is for users, who can skip the claims. The terms that only proofs
// use are in proof_terms.stet.

pub module

part proof_terms

must only panic explicitly

import ./crowd { Census }
import ./rewards { Limits, Tally }
import ./search { Search }
import ./seat { Seat, Stay }
import ./settings
import ./waits
import ./window { is_among, is_mean_of }

pub type Interval = settings.Interval

pub type Positive = settings.Positive

pub type Settings = settings.Settings

// What came of a round. A reward is any finite number, and higher is better.
pub type Outcome = reward(F64) | collision

// Why `observe` refused an outcome.
pub type Refusal = nothing_chosen | reward_not_finite

Refusal is Shown {
  fn text(self) -> Text {
    match self {
      :nothing_chosen => "no option has been chosen since the last outcome"
      :reward_not_finite => "a reward has to be a finite number"
    }
  }
}

// Why `request_check` refused a request.
pub type RequestRefusal = wrong_phase | already_held

RequestRefusal is Shown {
  fn text(self) -> Text {
    match self {
      :wrong_phase => "the agent is exploring, seeking or already checking"
      :already_held => "the agent already holds that option"
    }
  }
}

// An agent that's `checking` is trying another option, and still holds its own.
pub type Phase = exploring | seeking | settled | checking

type State = exploring | seeking(Search) | settled(Seat)

pub type Agent {
  pub readonly settings: Settings,
  // The option of the round that's under way, from `choose` until `observe`.
  pub readonly chosen: Size?,
  // How many rounds have ended.
  now: Size = 0,
  tallies: List<Tally>,
  census: Census,
  state: State,
}
  claim @tallies.size == @settings.options
  claim every tally in @tallies {
    tally.limits() == Limits { window: @settings.window, stale_age: @settings.stale_age }
  }
  claim if @chosen is some(option) { option < @settings.options }
  claim @state.fits(@settings, @chosen)
  claim if @state is :settled(seat) {
    seat.longest_delay == waits.longest_delay(@census.agents(@settings.options), @settings)
  }

pub fn Agent.new(settings: Settings) -> Agent {
  tallies = List.filled(settings.options, Tally.new(settings.window, settings.stale_age))
  Agent { settings, chosen: none, tallies, census: Census.new(), state: :exploring }
}

// Returns the option to use in this round. `random` should be a fresh, uniformly random number
// that no other agent shares. Until `observe` ends the round, calling again gives the same option.
pub fn Agent.choose(edit self, random: u64) -> Size {
  claim result < @settings.options and @chosen == result
  claim if old @chosen is not none { identical(self, old self) }

  // Choosing teaches the agent nothing.
  claim identical(@tallies, old @tallies) and identical(@census, old @census)
  claim @now == old @now

  // Exploring can reach every option, and favors none.
  claim if old @chosen is none and (old self).phase() == :exploring {
    result == random % u64(@settings.options)
  }

  // Choosing never changes the held option, and an agent stays on it during a run of collisions.
  claim @held_option() == (old self).held_option()
  claim @collisions_in_a_row() == (old self).collisions_in_a_row()
  claim if @collisions_in_a_row() > 0 { @held_option() == result }

  if @chosen is some(option) { return option }
  option = match edit @state {
    :exploring => Int(random % u64(@settings.options))
    :seeking(search) => search.choose(random)
    :settled(seat) => seat.choose(random, @tallies, @now, @settings)
  }

  @chosen = option
  option
}

// Ends the round with what came of the chosen option. If it fails, nothing has changed.
pub fn Agent.observe(edit self, outcome: Outcome) fails Refusal {
  claim fails == (old @chosen is none or (outcome is :reward(reward) and not reward.is_finite()))
  claim if fails { identical(self, old self) } else { @chosen is none }

  // A collision never counts as a reward, and a reward counts once, for the option that earned it.
  claim every option in 0..@settings.options {
    if succeeds and outcome is :reward(_) and old @chosen == option {
      @reward_count(option) == (old self).reward_count(option) + 1
    } else {
      @reward_count(option) == (old self).reward_count(option)
        and identical(@mean_reward(option), (old self).mean_reward(option))
        and identical(@remembered_rewards(option), (old self).remembered_rewards(option))
    }
  }

  // With no window, the reported mean takes in the reward that was given, with its proper weight.
  claim if succeeds and outcome is :reward(reward) and old @chosen is some(option) {
    kept = if (old self).is_stale(option) { none } else { (old self).mean_reward(option) }
    before = kept else reward
    if @settings.window is none {
      @mean_reward(option) is some(after)
        and rewards.is_next_mean(before, reward, @remembered_count(option), after)
    }
  }

  // The estimate goes by all the rounds spent exploring, and by no others.
  claim if succeeds and (old self).phase() == :exploring {
    @census.rounds == old @census.rounds + 1
      and @census.collisions == old @census.collisions + if outcome is :collision { 1 } else { 0 }
  } else {
    identical(@census, old @census) and @estimated_agents() == (old self).estimated_agents()
  }

  // A settled agent gives up its option at the set number of collisions in a row, and not before.
  claim if succeeds and outcome is :collision and (old self).held_option() is some(held) {
    in_a_row = if old @chosen == held { (old self).collisions_in_a_row() + 1 } else { 0 }
    if in_a_row == @settings.collision_limit {
      @phase() == :seeking
    } else {
      @held_option() == held and @collisions_in_a_row() == in_a_row
    }
  }

  claim if succeeds and outcome is :reward(_) { @collisions_in_a_row() == 0 }

  // A reward never unseats an agent, and only moves it to the paying option, if that looks better.
  claim if succeeds and outcome is :reward(_) and (old self).held_option() is some(held) {
    @held_option() == held
      or (@held_option() is some(next)
        and old @chosen == next
        and @mean_reward(next) is some(better)
        and @mean_reward(held) is some(worse)
        and better > worse)
  }

  option = @chosen else fail :nothing_chosen
  match outcome {
    :reward(reward) => {
      if not reward.is_finite() { fail :reward_not_finite }
      @tallies[option].add(reward, @now)
      @end_round()
      @note_reward(option)
    }
    :collision => {
      @end_round()
      @note_collision()
    }
  }
}

// Asks a settled agent to check an option, whether or not that deserves it. The check starts with
// the next new choice, or in a crowd after a random delay. It also waits for any run of collisions
// to end, and for a round on the held option after another check. Until then a later request
// replaces this one without putting it off, and giving up the held option drops it. If it fails,
// nothing has changed.
pub fn Agent.request_check(edit self, option: Size) fails RequestRefusal {
  require option < @settings.options

  claim if (old self).phase() != :settled {
    fails :wrong_phase
  } else if (old self).held_option() == option {
    fails :already_held
  } else {
    succeeds and @requested_option() == option
  }

  claim if fails { identical(self, old self) }

  // Asking again never puts a check off.
  claim @stay().request_delay() == (old self).stay().request_delay()
    and @stay().is_just_back == (old self).stay().is_just_back

  // Asking isn't a round, and changes no report.
  claim identical(self, Agent { ..old self, state: @state })
  claim @phase() == (old self).phase() and @held_option() == (old self).held_option()
  claim @collisions_in_a_row() == (old self).collisions_in_a_row()

  if edit @state is :settled(seat) and seat.activity is :staying(_) {
    if option == seat.option { fail :already_held }
    seat.request_check(option)
  } else {
    fail :wrong_phase
  }
}

pub fn Agent.phase(self) -> Phase {
  match @state {
    :exploring => :exploring
    :seeking(_) => :seeking
    :settled(seat) => if seat.activity is :staying(_) { :settled } else { :checking }
  }
}

// The option that this agent has settled on, if it has one.
pub fn Agent.held_option(self) -> Size? {
  if @state is :settled(seat) { seat.option } else { none }
}

// How many of the latest rounds, in a row, were collisions on the held option.
pub fn Agent.collisions_in_a_row(self) -> Size {
  if @state is :settled(seat) and seat.activity is :staying(stay) {
    stay.collisions_in_a_row
  } else {
    0
  }
}

// How many agents there seem to be, including this one, going by the rounds spent exploring.
pub fn Agent.estimated_agents(self) -> Size {
  claim 1 <= result <= @settings.options
  claim if @census.collisions == 0 { result == 1 }
  claim if @census.collisions == @census.rounds and @census.rounds > 0 {
    result == @settings.options
  }

  @census.agents(@settings.options)
}

// How many rewards an option has paid this agent, in its whole life.
pub fn Agent.reward_count(self, option: Size) -> Size {
  require option < @settings.options

  @tallies[option].count
}

// How many of those rewards the agent remembers. They're the latest ones.
pub fn Agent.remembered_count(self, option: Size) -> Size {
  require option < @settings.options

  claim result == @remembered_rewards(option).size

  // An option that has paid remembers something, and never more than it should.
  claim min(1, @reward_count(option)) <= result <= @reward_count(option)
  claim if @settings.window is some(window) { result <= window }

  @tallies[option].remembered()
}

// Whether an option has paid, but not in the latest `stale_age` rounds. It keeps its mean until it
// next pays, and then remembers only that reward.
pub fn Agent.is_stale(self, option: Size) -> Bool {
  require option < @settings.options

  @tallies[option].is_stale(@now)
}

// The mean of the remembered rewards, or none if the option has never paid.
pub fn Agent.mean_reward(self, option: Size) -> F64? {
  require option < @settings.options

  claim (result is none) == (@reward_count(option) == 0)
  claim if result is some(mean) {
    mean.is_finite() and is_among(mean, @remembered_rewards(option))
  }

  // No reward that has left the window plays any part.
  claim if result is some(mean) and @settings.window is not none {
    is_mean_of(mean, @remembered_rewards(option))
  }

  @tallies[option].mean()
}

// Every option, from the highest mean reward to the lowest, after any that have never paid.
// Ties are in order of number.
pub fn Agent.ranking(self) -> List<Size> {
  claim result.size == @settings.options
  claim every option in result { option < @settings.options }
  claim every option in 0..@settings.options { result.count_of(option) == 1 }
  claim every at, second in result {
    every first in result[..at] {
      rewards.ranks_ahead(first, @mean_reward(first), second, @mean_reward(second))
    }
  }

  rewards.rank(@tallies)
}

// The calls for users end here. The rest are private steps of `observe`.

fn Agent.end_round(edit self) {
  @now += 1
  @chosen = none
}

fn Agent.note_collision(edit self) {
  proved require @chosen is none

  match edit @state {
    :exploring => @note_explored(collided: true)
    :seeking(search) => search.note_collision()
    :settled(seat) => if not seat.survive_collision(@settings) { @state = :seeking(@new_search()) }
  }
}

fn Agent.note_reward(edit self, option: Size) {
  proved require @chosen is none and option < @settings.options
  proved require if @state is :seeking(search) { search.trial is not none }

  match edit @state {
    :exploring => @note_explored(collided: false)
    :seeking(search) => if search.note_reward(@settings.confirm_rounds) {
      @state = :settled(Seat.new(option, waits.longest_delay(@estimated_agents(), @settings)))
    }
    :settled(seat) => seat.note_reward(@tallies, @settings)
  }
}

fn Agent.note_explored(edit self, collided: Bool) {
  proved require @chosen is none and @state is :exploring

  @census.add(collided)
  if @census.rounds >= @settings.explore_rounds { @state = :seeking(@new_search()) }
}

fn Agent.new_search(self) -> Search { Search.new(@ranking(), @estimated_agents()) }
