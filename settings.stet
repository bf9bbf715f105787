// What a caller decides about an agent.

pub type Positive = Size where it >= 1

pub data Settings {
  // How many options there are. They're numbered from 0, in the same way for every agent.
  options: Positive,
}
