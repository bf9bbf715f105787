// The settings that README.md advises.

import chairs { Settings }

// The defaults, with 200 rounds of exploring for each option.
pub fn advised(options: Size) -> Settings { Settings { options, explore_rounds: 200 * options } }

pub type UpTo20 = Int where 0 <= it <= 20
pub type UpTo80 = Int where 0 <= it <= 80

// Each of these is how far a setting is above the least that README.md advises.
pub data Margins {
  confirm_rounds: UpTo80,
  collision_limit: UpTo20,
  check_interval: UpTo80,
  trusted_rewards: UpTo80,
}

pub fn Margins.settings(self, options: Size) -> Settings {
  confirm_rounds = 3 + @confirm_rounds
  Settings {
    ..advised(options),
    confirm_rounds,
    collision_limit: 5 + @collision_limit,
    check_interval: max(50, 5 * confirm_rounds) + @check_interval,
    trusted_rewards: 30 + @trusted_rewards,
  }
}
