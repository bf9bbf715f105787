// A slow, plain agent, written from README.md and NOTES.md. It keeps a log of its rounds, and works
// out the rest from that. It shares no code with the package, so that one slip can't change both.

import chairs { Agent, Phase, RequestRefusal, Settings }
import random

data Round { option: Size, reward: F64? }

// Some rounds to spend on the held option, from a place in the log.
data Delay { since: Size, rounds: Size }

data Model {
  settings: Settings,
  log: List<Round> = [],
  held: Size? = none,
  // Where in the log the current search, stay on the held option, or check began.
  since: Size = 0,
  search_order: List<Size> = [],
  wait: Size? = none,
  own_delay: Delay? = none,
  checking: Size? = none,
  requested: Size? = none,
  request_delay: Delay? = none,
}

fn Model.paid(self, option: Size) -> List<F64> {
  @log.filter(round => round.option == option).filter_map(round => round.reward)
}

fn Model.remembered(self, option: Size) -> List<F64> {
  var remembered = List<F64>()
  for at, round in @log {
    if round.option == option and round.reward is some(reward) {
      if @was_stale(option, after_rounds: at) { remembered.clear() }
      remembered.push(reward)
    }
  }

  remembered.last_items(@settings.window else remembered.size)
}

// Whether an option had paid by then, but not in the latest `stale_age` rounds.
fn Model.was_stale(self, option: Size, after_rounds: Size) -> Bool {
  age = @settings.stale_age else return false
  rounds = @log[..after_rounds]
  has_paid(option, rounds) and not has_paid(option, rounds.last_items(age))
}

fn Model.is_stale(self, option: Size) -> Bool { @was_stale(option, after_rounds: @log.size) }

fn has_paid(option: Size, rounds: [Round]) -> Bool {
  rounds.any(round => round.option == option and round.reward is not none)
}

fn Model.mean(self, option: Size) -> F64? {
  remembered = @remembered(option)
  if remembered.is_empty() { none } else { remembered.sum() / F64(remembered.size) }
}

fn Model.looks_better(self, option: Size, other: Size) -> Bool {
  @mean(option) is some(mean) and @mean(other) is some(other_mean) and mean > other_mean
}

fn Model.ranking(self) -> List<Size> {
  var ranking = @options().filter(option => @mean(option) is none)
  var rest = @options().filter(option => @mean(option) is not none)
  while rest.find_where(option => not rest.any(other => @looks_better(other, option))) is some(at) {
    ranking.push(rest.remove(at))
  }

  ranking
}

fn Model.options(self) -> List<Size> { List.filled_by(@settings.options, option => option) }

// This is the published formula.
fn Model.agents(self) -> Size {
  explored = @log.first_items(@settings.explore_rounds)
  free = explored.count(round => round.reward is not none)
  if free == explored.size { return 1 }
  if free == 0 or @settings.options == 1 { return @settings.options }
  rivals = (F64(free) / F64(explored.size)).ln() / (1.0 - 1.0 / F64(@settings.options)).ln()
  (rivals.round() + 1.0).to_int_clamped(1, @settings.options)
}

fn Model.phase(self) -> Phase {
  if @log.size < @settings.explore_rounds { return :exploring }
  if @held is none { return :seeking }
  if @checking is none { :settled } else { :checking }
}

// How many of the latest rounds in a row have paid, or have collided, going no further back than
// `since`.
fn Model.latest_run(self, paid: Bool) -> Size {
  rounds = @log[@since..].reversed()
  rounds.find_where(round => (round.reward is not none) != paid) else rounds.size
}

// Whether this search has had three rewards in a row, with no three collisions in a row since.
fn Model.has_foothold(self) -> Bool {
  for end in reverse @since + 3..=@log.size {
    rewards = @log[end - 3..end].count(round => round.reward is not none)
    if rewards == 3 { return true }
    if rewards == 0 { return false }
  }

  false
}

fn pick(options: [Size], random: u64) -> Size { options[Int(random % u64(options.size))] }

fn Model.choose(edit self, random: u64) -> Size {
  if @phase() == :exploring { return pick(@options(), random) }
  if @checking is some(option) { return option }
  if @held is some(held) { return @stay_or_check(held, random) }
  if @latest_run(paid: true) > 0 or @has_foothold() { return @log[@log.size - 1].option }

  collisions = @log[@since..].count(round => round.reward is none)
  pick(@search_order.first_items(@agents() + collisions / (4 * @agents())), random)
}

fn Model.request_check(edit self, option: Size) -> RequestRefusal? {
  if @phase() != :settled { return :wrong_phase }
  if @held == option { return :already_held }
  @requested = option
  none
}

fn Model.longest_delay(self) -> Int {
  is_crowded = @agents() > 10 or @settings.confirm_rounds > 3 or @settings.check_interval < 100
  per_rival = max(3 * @settings.confirm_rounds, 600 / @settings.collision_limit.pow(2))
  if is_crowded { (@agents() - 1) * per_rival } else { 0 }
}

fn Model.new_delay(self, longest: Int, random: u64) -> Delay {
  rounds = if longest < 1 { 0 } else { pick(List.filled_by(longest, less => less + 1), random) }
  Delay { since: @log.size, rounds }
}

fn Model.is_over(self, delay: Delay) -> Bool {
  @log[delay.since..].count(round => round.option == @held) >= delay.rounds
}

fn Model.stay_or_check(edit self, held: Size, random: u64) -> Size {
  if @requested is some(option) {
    delay = @request_delay else @new_delay(@longest_delay(), random)
    @request_delay = delay
    was_home = @log[@log.size - 1].option == held
    if not @is_over(delay) or not was_home or @latest_run(paid: false) > 0 { return held }
    @start_afresh()
    @requested = none
    @request_delay = none
    @checking = option
    return option
  }

  if @wait is some(wait) and @log.size - @since >= wait {
    candidates = @options().filter(option => {
      remembered = @remembered(option).size
      is_unproven = remembered < @settings.trusted_rewards and @settings.window != remembered
      option != held and (is_unproven or @is_stale(option) or @looks_better(option, held))
    })

    longest = if candidates.is_empty() { 0 } else { @longest_delay() / candidates.size }
    delay = @own_delay else @new_delay(longest - @settings.check_interval, random)
    @own_delay = delay
    if @is_over(delay) and @latest_run(paid: false) == 0 {
      @start_afresh()
      @own_delay = none
      if not candidates.is_empty() {
        option = pick(candidates, random)
        @checking = option
        return option
      }
    }
  }

  if @wait is none {
    interval = @settings.check_interval
    waits: List<Size> = List.filled_by(interval, shorter_by => interval - shorter_by)
    @wait = pick(waits.filter(wait => 2 * wait >= interval), random)
  }

  held
}

fn Model.start_afresh(edit self) {
  @since = @log.size
  @wait = none
  @checking = none
}

fn Model.start_search(edit self) {
  @start_afresh()
  @held = none
  @requested = none
  @request_delay = none
  @search_order = @ranking()
}

fn Model.settle(edit self, option: Size) {
  @start_afresh()
  @held = option
  @own_delay = none
}

fn Model.observe(edit self, round: Round) {
  phase = @phase()
  @log.push(round)
  is_confirmed = @latest_run(paid: true) == @settings.confirm_rounds
  match phase {
    :exploring => if @log.size == @settings.explore_rounds { @start_search() }
    :seeking => if is_confirmed { @settle(round.option) }
    :settled => if @latest_run(paid: false) == @settings.collision_limit { @start_search() }
    :checking => {
      held = @held else panic("only a settled agent checks")
      if round.reward is none or not @looks_better(round.option, held) {
        @start_afresh()
      } else if is_confirmed {
        @settle(round.option)
      }
    }
  }
}

fn expect_the_same_reports(agent: Agent, model: Model, option: Size) {
  expect agent.reward_count(option) == model.paid(option).size
  expect agent.remembered_count(option) == model.remembered(option).size
  expect agent.is_stale(option) == model.is_stale(option)
  match model.mean(option) {
    some(expected) =>
      expect agent.mean_reward(option) is some(mean) and mean.is_near(expected, 1e-12)
    none => expect agent.mean_reward(option) is none
  }
}

fn refusal_of(edit agent: Agent, option: Size) -> RequestRefusal? {
  agent.request_check(option) catch refusal { return refusal }
  none
}

// Makes any number of requests of both, in whatever phase they're in.
fn ask_both(edit agent: Agent, edit model: Model, edit rng: random.Rng, chance: F64) {
  while rng.chance(chance) {
    option = rng.below(model.settings.options)
    expect refusal_of(edit agent, option) == model.request_check(option)
    expect agent.phase() == model.phase() and agent.held_option() == model.held
  }
}

// The two work out a mean in different ways, and rounding could break a tie in just one of them.
// So each option either always pays the same whole number, or is noisy and never ties.
fn expect_the_same_life(settings: Settings, seed: Int, request_chance: F64) {
  var rng = random.new(seed), agent = Agent.new(settings), model = Model { settings }
  levels = List.filled_by(settings.options, _ => F64(rng.below(3) - 1))
  spreads = List.filled_by(settings.options, _ => F64(rng.below(2) * 4))

  var collision_chance = 0.0
  for at in 0..300 {
    // Quiet spells let it settle and move, and busy ones unseat it and widen its search.
    if at % 25 == 0 { collision_chance = [0.0, 0.1, 0.5, 0.95][rng.below(4)] }

    ask_both(edit agent, edit model, edit rng, request_chance)
    number = rng.next()
    option = agent.choose(number)
    expect option == model.choose(number)
    expect agent.phase() == model.phase()

    ask_both(edit agent, edit model, edit rng, request_chance)
    expect agent.choose(0) == option

    if rng.chance(collision_chance) {
      agent.observe(:collision)
      model.observe(Round { option, reward: none })
    } else {
      reward = levels[option] + spreads[option] * (rng.float() - 0.5)
      agent.observe(:reward(reward))
      model.observe(Round { option, reward })
    }

    expect agent.phase() == model.phase() and agent.held_option() == model.held
    expect agent.estimated_agents() == model.agents()
    expect agent.ranking() == model.ranking()
    for other in model.options() { expect_the_same_reports(agent, model, other) }
  }
}

type OneToSix = Int where 1 <= it <= 6

test "an agent makes every choice that a plain model does" (
  options: OneToSix,
  confirm_rounds: OneToSix,
  collision_limit: OneToSix,
  trusted_rewards: OneToSix,
  exploring: OneToSix,
  interval: OneToSix,
  window: OneToSix?,
  staleness: OneToSix?,
  seed: u32,
) {
  settings = Settings {
    options,
    explore_rounds: exploring * exploring,
    confirm_rounds,
    collision_limit,
    check_interval: interval + 1,
    trusted_rewards,
    window,
    stale_age: staleness.map(root => root * root),
  }

  for request_chance in [0.0, [0.03, 0.1, 0.5][seed % 3]] {
    expect_the_same_life(settings, seed, request_chance)
  }
}

test "the defaults are those in README.md" {
  settings = Settings { options: 1, explore_rounds: 1 }
  expect settings.confirm_rounds == 3 and settings.collision_limit == 8
  expect settings.check_interval == 100 and settings.trusted_rewards == 30
  expect settings.window is none and settings.stale_age is none
}
