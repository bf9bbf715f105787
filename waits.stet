// How many rounds a settled agent spends on its own option before a check.
//
// A check of its own falls due after a *wait*, and a requested one falls due at once. In a crowd, a
// *delay* then follows, to keep either kind out of the way of rivals' checks.

import ./settings { Positive, Settings, default_check_interval, default_confirm_rounds }

// So few agents seldom get in each other's way, unless their checks are longer or more frequent
// than the defaults make them.
const small_group = 10

// With this many rounds for each rival and each round of confirming, about half of the checks of a
// vacancy go undisturbed.
const spacing_to_confirm = 3

// With this many rounds for each rival, over the square of the collision limit, checks unseat a
// holder only a few times in a million rounds, for any advised limit. That's 9 at the default one.
const spacing_to_spare_holder = 600

// What's left of a wait or a delay. Its length is drawn by a choice, which has a random number, and
// each round on the held option takes one off as it ends.
pub type Countdown = undrawn | left(Size)

pub fn Countdown.is_over(self) -> Bool { self is :left(0) }

pub fn Countdown.tick(edit self) {
  if edit self is :left(rounds) and rounds > 0 { rounds -= 1 }
}

// The most rounds by which an agent delays a check of an option that all of its rivals may want.
// It grows with their number, so that a group of any size checks one option at about the same rate.
pub fn longest_delay(agents: Positive, settings: Settings) -> Size {
  has_light_checks = settings.confirm_rounds <= default_confirm_rounds
    and settings.check_interval >= default_check_interval
  if agents <= small_group and has_light_checks { return 0 }

  to_confirm = spacing_to_confirm * settings.confirm_rounds
  to_spare_holder = spacing_to_spare_holder / settings.collision_limit / settings.collision_limit

  // No agent lives for more rounds than a Size holds, so a longer delay would be no different.
  Int(min(i128(agents - 1) * max(to_confirm, to_spare_holder), 1 << 56))
}

// Each wait is random, or agents that settled together would leave their options together, and
// collide on the same vacancy every time.
pub fn draw_wait(random: u64, settings: Settings) -> Countdown {
  early_by = Int(random % u64(settings.check_interval / 2 + 1))
  :left(settings.check_interval - early_by)
}

// Every rival may have heard the same news, so a requested check can get all of the longest delay.
pub fn draw_request_delay(random: u64, longest: Size) -> Countdown { draw_delay(random, longest) }

// Checks that are shared among several candidates crowd each of them less, and the wait has already
// spread them over an interval.
pub fn draw_own_delay(
  random: u64,
  longest: Size,
  candidates: Size,
  settings: Settings,
) -> Countdown {
  share = if candidates == 0 { 0 } else { longest / candidates }
  draw_delay(random, max(share - settings.check_interval, 0))
}

// A delay that takes a random number lasts at least a round, so that the same number doesn't also
// pick the option to check.
fn draw_delay(random: u64, limit: Size) -> Countdown {
  :left(if limit == 0 { 0 } else { 1 + Int(random % u64(limit)) })
}
