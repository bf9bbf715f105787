fn window_of(capacity: Positive, rewards: [F64]) -> Window {
  var window = Window.new(capacity)
  for reward in rewards { window.add(reward) }
  window
}

type OneToEight = Int where 1 <= it <= 8

test "the mean of whole numbers is exactly the latest ones' total over their count" (
  capacity: OneToEight,
  numbers: List<i16>,
) {
  rewards = numbers.map(number => F64(number))
  var window = Window.new(capacity)
  for at, reward in rewards {
    window.add(reward)
    latest = rewards[..at + 1].last_items(capacity)
    expect window.count() == latest.size
    expect window.mean() == latest.sum() / F64(latest.size)
  }
}

const extremes = [F64.max_value(), -F64.max_value(), 1e300, -1e17, 0.1, 1.0, 0.0, 1e-300, 5e-324]

test "whatever came before, a mean is off by no more than its own rewards' rounding" (
  capacity: OneToEight,
  picks: List<u8>,
) {
  rewards = picks.map(pick => extremes[Int(pick) % extremes.size])
  var window = Window.new(capacity)
  for at, reward in rewards {
    window.add(reward)
    latest = rewards[..at + 1].last_items(capacity)
    mean = window.mean()
    expect latest.any(one => one <= mean) and latest.any(one => one >= mean)

    unit = latest.map(one => one.abs()).max() else panic("there was a reward")
    if unit > 0.0 {
      error = mean / unit - latest.sum(one => one / unit) / F64(latest.size)
      expect error.abs() <= 1e-14 + 5e-324 / unit
    }
  }
}

test "a huge reward leaves no trace, wherever it came" {
  huge = each(1e17, -1e300, F64.max_value())
  rewards = List.filled(each(0..5), 7.0) + List.filled(each(1..5), huge) + [1.0, 2.0, 4.0, 5.0]
  expect window_of(4, rewards).mean() == 3.0
}

test "a steady reward is its own mean, so equal options stay tied" {
  reward = each(0.1, -3.7, F64.max_value(), -F64.max_value(), F64.smallest_normal(), 5e-324)
  var window = Window.new(each(1, 3, 100))
  for _ in 0..250 {
    window.add(reward)
    expect window.mean() == reward
  }
}

test "a mean stays accurate in a long window, whatever the rewards' size" {
  unit = each(1e-310, -1.0, 1e307)
  window = window_of(100_000, List.filled_by(250_003, at => unit * F64(at % 10)))
  expect (window.mean() / unit - 4.5).abs() < 1e-9
}
