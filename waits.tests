test "the longest delay is nothing for a lone agent, and fits a Size for any crowd" {
  most = 1 << 56
  settings = Settings { options: most, explore_rounds: 1, confirm_rounds: most }
  expect longest_delay(1, settings) == 0 and longest_delay(most, settings) == most
}
