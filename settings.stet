// What a caller decides about an agent.

pub type Positive = Size where it >= 1

// An interval of one round would leave no room for agents to fall out of step.
pub type Interval = Size where it >= 2

internal const default_confirm_rounds = 3
internal const default_check_interval = 100

pub data Settings {
  // How many options there are. They're numbered from 0, in the same way for every agent.
  options: Positive,
  // How many rounds to spend choosing at random, before looking for an option to keep.
  explore_rounds: Positive,
  // An option counts as free once it has paid this many rounds in a row.
  confirm_rounds: Positive = default_confirm_rounds,
  // A settled agent gives up its option after this many collisions in a row.
  collision_limit: Positive = 8,
  // A settled agent's check for a better vacancy falls due after at most this many rounds on its
  // own option, and at least half as many. In a crowd, the check may then be delayed.
  check_interval: Interval = default_check_interval,
  // An option that remembers fewer rewards than this is worth checking, however poor they were,
  // unless they fill the window.
  trusted_rewards: Positive = 30,
  // If this is set, each option remembers at most this many of its latest rewards.
  window: Positive? = none,
  // If this is set, an option is stale once this many more rounds have ended since it last paid.
  // It's then worth checking, and its next reward replaces all that it remembers.
  stale_age: Positive? = none,
}

// How many remembered rewards it takes to judge an option.
internal fn Settings.enough_rewards(self) -> Positive {
  if @window is some(window) { min(window, @trusted_rewards) } else { @trusted_rewards }
}
