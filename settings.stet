// What a caller decides about an agent.

pub type Positive = Size where it >= 1

pub data Settings {
  // How many options there are. They're numbered from 0, in the same way for every agent.
  options: Positive,
  // How many rounds to spend choosing at random, before looking for an option to keep.
  explore_rounds: Positive,
  // An option counts as free once it has paid this many rounds in a row.
  confirm_rounds: Positive = 3,
  // A settled agent gives up its option after this many collisions in a row.
  collision_limit: Positive = 8,
}
