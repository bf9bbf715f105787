fn tally_of(rewards: [F64]) -> Tally {
  var tally = Tally.new()
  for now, reward in rewards { tally.add(reward, now) }
  tally
}

expect tally_of([]).count == 0 and tally_of([]).mean() is none
expect tally_of([1.0, -2.0, 7.0, 2.0]).count == 4 and tally_of([1.0, -2.0, 7.0, 2.0]).mean() == 2.0
expect tally_of([2.0]).beats(tally_of([1.0])) and not tally_of([1.0]).beats(tally_of([1.0]))
expect not tally_of([]).beats(tally_of([-1.0]))

test "the mean is the total over the count" (first: i16, rest: List<i16>) {
  rewards = ([first] + rest).map(reward => F64(reward))
  mean = tally_of(rewards).mean() else panic("there was a reward")
  expect (mean - rewards.sum() / F64(rewards.size)).abs() < 1e-9
}

test "a steady reward is its own mean, so equal options stay tied" {
  reward = each(0.1, -3.7, F64.max_value(), F64.smallest_normal())
  expect tally_of(List.filled(1000, reward)).mean() == reward
}

// A sum that overflowed would be clamped to something finite, so this looks at the value too.
test "the largest rewards don't overflow the mean" (signs: List<Bool>) {
  var tally = Tally.new(), total = 0.0
  for now, is_positive in signs {
    sign = if is_positive { 1.0 } else { -1.0 }
    tally.add(sign * F64.max_value(), now)
    total += sign
    expect tally.mean() is some(mean) and mean.is_finite()
    expect tally.mean() is some(mean)
      and (mean / F64.max_value() - total / F64(tally.count)).abs() < 1e-12
  }
}

test "a mean stays accurate over many rewards, whatever their scale" {
  scale = each(1e-300, -1.0, 1e300)
  tally = tally_of(List.filled_by(100_000, at => scale * F64(at % 10)))
  expect tally.mean() is some(mean) and (mean / scale - 4.5).abs() < 1e-9
}

test "options that never paid rank first, then higher means, then lower numbers" {
  tallies = [tally_of([-1.0]), tally_of([0.5]), tally_of([]), tally_of([2.0]), tally_of([0.5])]
  expect rank(tallies) == [2, 3, 1, 4, 0]
}

test "an option that never paid ranks ahead of the largest reward, and zeros of either sign tie" {
  most = F64.max_value()
  tallies = [[-most], [-0.0], [most], [0.0], [-0.0]].map(rewards => tally_of(rewards))
  expect rank(tallies + [tally_of([])]) == [5, 2, 1, 3, 4, 0]
}

// The proof takes the standard library's sort on trust, and that sorts long lists another way.
test "a long ranking with many ties is in order" {
  rewards = [-1.0, 2.5, -0.0, 0.0]
  tallies = List.filled_by(5000, option => tally_of(rewards[option % 5..].first_items(1)))

  var expected = List<Size>()
  for (first, last) in [(4, 4), (1, 1), (2, 3), (0, 0)] {
    for option in 0..tallies.size {
      if first <= option % 5 <= last { expected.push(option) }
    }
  }

  expect rank(tallies) == expected
}
