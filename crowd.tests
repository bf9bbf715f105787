expect Census.new().agents(5) == 1
expect Census { rounds: 100, collisions: 0 }.agents(5) == 1
expect Census { rounds: 100, collisions: 100 }.agents(5) == 5
expect Census { rounds: 100, collisions: 99 }.agents(5) == 5
expect Census { rounds: 100, collisions: 100 }.agents(1) == 1

test "a census counts its rounds and its collisions" {
  var census = Census.new()
  for collided in [true, false, false] { census.add(collided) }
  expect census.rounds == 3 and census.collisions == 1
}

test "the collision rate that a crowd should cause gives back its size" {
  options = each(2, 3, 10, 200)
  rounds = 1_000_000
  for agents in 1..=options {
    rate = 1.0 - (1.0 - 1.0 / F64(options)).powi(agents - 1)
    collisions = (rate * F64(rounds)).to_int(0, rounds) else panic("a rate is from 0 to 1")
    expect Census { rounds, collisions }.agents(options) == agents
  }
}

// The formula is from Rosenski, Shamir and Szlak, "Multi-Player Bandits: a Musical Chairs
// Approach".
test "the estimate agrees with the published formula" {
  rounds = 101
  for options in 2..40 {
    for collisions in 0..rounds {
      rivals = (F64(rounds - collisions) / F64(rounds)).ln() / (1.0 - 1.0 / F64(options)).ln()
      expected = min(rivals.round() + 1.0, F64(options))
      expect F64(Census { rounds, collisions }.agents(options)) == expected
    }
  }
}
