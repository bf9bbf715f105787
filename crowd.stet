// Estimates how many agents share the options, from how often one of them collides while all of
// them choose at random.

// The rounds that an agent has spent exploring, and how many of them were collisions.
pub type Census { pub readonly rounds: Size = 0, pub readonly collisions: Size = 0 }
  claim @collisions <= @rounds

pub fn Census.new() -> Census { Census {} }

pub fn Census.add(edit self, collided: Bool) {
  claim @rounds == old @rounds + 1
  claim @collisions == old @collisions + if collided { 1 } else { 0 }

  @rounds += 1
  if collided { @collisions += 1 }
}

// Among n agents, a round is free of collisions with probability (1 - 1/options)^(n - 1). This
// returns the n for which that's nearest, as a ratio, to the share of rounds that were free.
pub fn Census.agents(self, options: Size) -> Size {
  require options >= 1

  claim 1 <= result <= options
  claim if @collisions == 0 { result == 1 }
  claim if @collisions == @rounds and @rounds > 0 { result == options }

  if @collisions == 0 { return 1 }
  if @collisions == @rounds { return options }
  free_share = F64(@rounds - @collisions) / F64(@rounds)
  miss_chance = F64(options - 1) / F64(options)

  // This is the share that's halfway between those for `count` agents and for one more.
  var halfway = miss_chance.sqrt()
  for count in 1..options {
    if free_share > halfway { return count }
    halfway *= miss_chance
  }

  options
}
