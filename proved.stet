// Laws about an agent's whole life, whatever its settings, random numbers, outcomes and requests.
// Each plays a real agent, and keeps its own count of what happens, as an onlooker would. The
// package's users can't import this file.

must only panic explicitly

import ./chairs { Agent, Outcome, Phase, Settings }

// If the outcome is refused, the next Round carries on with the same choice.
pub data Round { random: u64, outcome: Outcome }

// A request that follows a refused outcome comes in the middle of a round.
pub type Step = round(Round) | request(Size)

// Makes the step's request, or else returns its round for the caller to play. A request for an
// option that doesn't exist would panic, so it's left out.
fn request_or_round(edit agent: Agent, step: Step) -> Round? {
  if step is :request(option) and option < agent.settings.options {
    agent.request_check(option) catch _ {}
  }

  if step is :round(round) { round } else { none }
}

// The option that a step asks for, if the agent's reports say that it will accept the request.
fn accepted_request(agent: Agent, step: Step) -> Size? {
  :request(option) = step else return none
  can_check = option < agent.settings.options and agent.held_option() != option
  if can_check and agent.phase() == :settled { option } else { none }
}

// An option's count is the number of rounds in which it paid, so no collision is ever among them.
pub fn counts_only_rewards(settings: Settings, steps: [Step], watched: Size) -> Bool {
  require watched < settings.options

  claim result

  var agent = Agent.new(settings), paid = 0
  for step in steps {
    round = request_or_round(edit agent, step) else continue
    option = agent.choose(round.random)
    agent.observe(round.outcome) catch _ { continue }
    if option == watched and round.outcome is :reward(_) { paid += 1 }
  }

  agent.reward_count(watched) == paid
}

// An option is stale exactly when it has paid, and the set number of rounds have ended since. It
// remembers the rewards since it last paid while stale, but only as many of the latest as fit in
// the window. It has a mean once it has paid, and that's between the least and the greatest of
// those.
pub fn remembers_the_right_rewards(settings: Settings, steps: [Step], watched: Size) -> Bool {
  require watched < settings.options

  claim result

  var agent = Agent.new(settings), kept = List<F64>(), since_paid = 0, is_stale = false
  for step in steps {
    invariant agent.settings == settings and identical(agent.remembered_rewards(watched), kept)
    invariant agent.is_stale(watched) == is_stale
    invariant if settings.stale_age is not none and kept.size > 0 {
      agent.rounds_since_paid(watched) == since_paid
    }

    round = request_or_round(edit agent, step) else continue
    option = agent.choose(round.random)
    agent.observe(round.outcome) catch _ { continue }
    since_paid += 1
    if option == watched and round.outcome is :reward(reward) {
      if is_stale { kept.clear() }
      kept.push(reward)
      if settings.window is some(window) and kept.size > window { _ = kept.remove(0) }
      since_paid = 0
    }

    is_stale = not kept.is_empty() and settings.stale_age is some(age) and since_paid >= age
  }

  is_among_kept = match agent.mean_reward(watched) {
    some(mean) => kept.any(reward => reward <= mean) and kept.any(reward => reward >= mean)
    none => kept.is_empty()
  }

  is_among_kept
    and agent.remembered_count(watched) == kept.size
    and agent.is_stale(watched) == is_stale
}

// An agent is left without its option exactly when it has collided there in the set number of
// consecutive rounds.
pub fn gives_up_at_the_limit(settings: Settings, steps: [Step]) -> Bool {
  claim result

  var agent = Agent.new(settings), in_a_row = 0
  for step in steps {
    invariant agent.settings == settings and agent.collisions_in_a_row() == in_a_row

    round = request_or_round(edit agent, step) else continue
    held = agent.held_option()
    option = agent.choose(round.random)
    agent.observe(round.outcome) catch _ { continue }
    in_a_row = if held == option and round.outcome is :collision { in_a_row + 1 } else { 0 }

    gave_up = held is not none and agent.held_option() is none
    if gave_up != (in_a_row == settings.collision_limit) { return false }
    if gave_up { in_a_row = 0 }
  }

  true
}

// An agent only comes to hold an option that has just paid it in the set number of consecutive
// rounds, so it never takes one that a rival used in any of them.
pub fn takes_only_free_options(settings: Settings, steps: [Step], watched: Size) -> Bool {
  claim result

  var agent = Agent.new(settings), in_a_row = 0
  for step in steps {
    invariant agent.settings == settings and 0 <= agent.free_rounds_on(watched) <= in_a_row

    round = request_or_round(edit agent, step) else continue
    held = agent.held_option()
    option = agent.choose(round.random)
    agent.observe(round.outcome) catch _ { continue }
    in_a_row = if option == watched and round.outcome is :reward(_) { in_a_row + 1 } else { 0 }

    took = held != watched and agent.held_option() == watched
    if took and in_a_row < settings.confirm_rounds { return false }
  }

  true
}

// An agent explores for exactly the set number of rounds. It then seeks, and never explores again.
pub fn explores_for_the_set_rounds(settings: Settings, steps: [Step]) -> Bool {
  claim result

  var agent = Agent.new(settings), played = 0
  for step in steps {
    invariant (agent.phase() == :exploring) == (played < settings.explore_rounds)
    invariant agent.rounds_explored() == min(played, settings.explore_rounds)

    round = request_or_round(edit agent, step) else continue
    _ = agent.choose(round.random)
    agent.observe(round.outcome) catch _ { continue }
    played += 1
    if played == settings.explore_rounds and agent.phase() != :seeking { return false }
  }

  (agent.phase() == :exploring) == (played < settings.explore_rounds)
}

// A seeker stays with an option for as long as it pays, and settles there as soon as it has paid in
// the set number of consecutive rounds. Until then it goes on seeking.
pub fn takes_a_free_option(settings: Settings, steps: [Step], watched: Size) -> Bool {
  claim result

  var agent = Agent.new(settings), in_a_row = 0
  for step in steps {
    invariant agent.settings == settings and 0 <= in_a_row < settings.confirm_rounds
    invariant in_a_row == if agent.phase() == :seeking { agent.free_rounds_on(watched) } else { 0 }

    round = request_or_round(edit agent, step) else continue
    was_seeking = agent.phase() == :seeking
    option = agent.choose(round.random)
    if in_a_row > 0 and option != watched { return false }
    agent.observe(round.outcome) catch _ { continue }
    if not was_seeking or option != watched { continue }

    in_a_row = if round.outcome is :reward(_) { in_a_row + 1 } else { 0 }
    if in_a_row == settings.confirm_rounds {
      if agent.phase() != :settled or agent.held_option() != watched { return false }
      in_a_row = 0
    } else if agent.phase() != :seeking {
      return false
    }
  }

  true
}

// Whether the agent reports a mean for both options, and the first is higher.
fn looks_better(agent: Agent, option: Size, other: Size) -> Bool {
  max(option, other) < agent.settings.options
    and agent.mean_reward(option) is some(mean)
    and agent.mean_reward(other) is some(other_mean)
    and mean > other_mean
}

// Whether an option remembers fewer rewards than the trusted number, and they don't fill a window.
fn remembers_too_few(agent: Agent, option: Size) -> Bool {
  option < agent.settings.options
    and agent.remembered_count(option) < agent.settings.trusted_rewards
    and agent.settings.window != agent.remembered_count(option)
}

// Whether a settled agent has a reason to check an option, going by its reports.
fn deserves_a_check(agent: Agent, option: Size) -> Bool {
  option < agent.settings.options
    and agent.held_option() is some(held)
    and option != held
    and (agent.is_stale(option)
      or remembers_too_few(agent, option)
      or looks_better(agent, option, held))
}

// The longest delay as README.md gives it, going by the agent's reports.
fn longest_delay(agent: Agent) -> i128 {
  settings = agent.settings
  agents = agent.estimated_agents()
  if agents <= 10 and settings.confirm_rounds <= 3 and settings.check_interval >= 100 { return 0 }
  limit = settings.collision_limit
  i128(agents - 1) * max(3 * settings.confirm_rounds, 600 / limit / limit)
}

// While some option deserves a check, an agent that has no request goes off to check once it has
// spent the whole interval on its own, or the longest delay if that's more. Only a run of
// collisions can put that off, until the round after it ends.
pub fn checks_when_due(settings: Settings, steps: [Step], watched: Size) -> Bool {
  claim result

  var agent = Agent.new(settings), waited = 0, is_asked = false
  for step in steps {
    spec longest = max(longest_delay(agent), settings.check_interval)

    invariant agent.settings == settings and waited >= 0
    invariant is_asked == (agent.requested_option() is not none)
    invariant if agent.stay().is_just_back { waited == 0 }
    invariant if agent.seat()?.own_delay is some(:left(delay)) {
      delay <= longest - settings.check_interval
    }

    // The choice that begins a round draws whatever is due. So while the round is under way there's
    // a wait, and if that's over, a delay too.
    spec is_under_way = agent.chosen is not none and agent.phase() == :settled

    invariant if agent.stay().next_check is :own(wait) {
      match (wait, agent.seat()?.own_delay) {
        (:undrawn, _) => waited == 0 and not is_under_way
        (:left(rounds), some(:left(delay))) =>
          rounds <= max(settings.check_interval - waited, 0) and delay <= max(longest - waited, 0)
        (:left(rounds), _) =>
          waited + rounds <= settings.check_interval and (rounds > 0 or not is_under_way)
      }
    }

    if accepted_request(agent, step) is not none { is_asked = true }
    round = request_or_round(edit agent, step) else continue
    if agent.chosen is none and not deserves_a_check(agent, watched) { waited = 0 }
    is_due = agent.chosen is none
      and not is_asked
      and waited >= max(longest_delay(agent), settings.check_interval)
      and agent.collisions_in_a_row() == 0
    option = agent.choose(round.random)
    if is_due and (agent.phase() != :checking or agent.held_option() == option) { return false }

    is_home = agent.held_option() == option
    if not is_home {
      waited = 0
      is_asked = false
    }

    agent.observe(round.outcome) catch _ { continue }
    waited = if is_home and agent.held_option() == option { waited + 1 } else { 0 }
    if agent.held_option() is none { is_asked = false }
  }

  true
}

// An agent that has no request only leaves its option for one that deserves a check, and only after
// at least half the interval on it since it settled or last came back. One that has a request only
// leaves for the option that it names, which uses it up. So a request leads to one check at most.
pub fn checks_only_when_due_or_requested(settings: Settings, steps: [Step]) -> Bool {
  claim result

  var agent = Agent.new(settings), waited = 0, requested: Size? = none
  for step in steps {
    invariant agent.settings == settings and waited >= 0 and agent.requested_option() == requested
    invariant if agent.stay().next_check is :own(:left(wait)) {
      2 * (waited + wait) >= settings.check_interval
    }

    requested = accepted_request(agent, step) else requested
    round = request_or_round(edit agent, step) else continue
    was_home = agent.phase() == :settled
    option = agent.choose(round.random)
    is_home = agent.held_option() == option
    if was_home and not is_home {
      if requested.take() is some(named) {
        if option != named { return false }
      } else if 2 * waited < settings.check_interval or not deserves_a_check(agent, option) {
        return false
      }
    }

    agent.observe(round.outcome) catch _ { continue }
    waited = if is_home { waited + 1 } else { 0 }
    if agent.held_option() is none { requested = none }
  }

  true
}

// The latest accepted request has its check start, whatever the option deserves, after at most the
// longest delay. That counts from the first new choice since any request has stood, so asking again
// never adds to it. Only a run of collisions or the round back from a check can put the check off
// further, and only giving up the held option prevents it.
pub fn checks_when_requested(settings: Settings, steps: [Step]) -> Bool {
  claim result

  var agent = Agent.new(settings), requested: Size? = none, waited = 0, was_away = false
  for step in steps {
    invariant agent.settings == settings and agent.requested_option() == requested and waited >= 0
    invariant if agent.stay().is_just_back { was_away }

    // `waited` counts a round from its choice, but a delay only counts it once it has ended.
    spec ended = if agent.chosen is none { waited } else { waited - 1 }

    invariant match agent.stay().request_delay() {
      :left(rounds) => rounds <= max(longest_delay(agent) - ended, 0)
      :undrawn => waited == 0
    }

    requested = accepted_request(agent, step) else requested
    round = request_or_round(edit agent, step) else continue
    held = agent.held_option()
    is_new = agent.chosen is none
    can_start = is_new and agent.collisions_in_a_row() == 0 and not was_away
    must_start = can_start and waited >= longest_delay(agent)
    option = agent.choose(round.random)
    if (must_start or held != option) and requested.take() is some(named) {
      if option != named or agent.phase() != :checking or agent.held_option() != held {
        return false
      }
    }

    if requested is none { waited = 0 } else if is_new { waited += 1 }
    agent.observe(round.outcome) catch _ { continue }
    was_away = agent.held_option() != option
    if agent.held_option() is none {
      requested = none
      waited = 0
    }
  }

  true
}

// However it's asked, an agent spends the round after a check on its own option, unless the check
// moved it. So it never goes on holding an option that it has left for longer than a confirmation.
pub fn comes_back_between_checks(settings: Settings, steps: [Step]) -> Bool {
  claim result

  var agent = Agent.new(settings), rounds_away = 0
  for step in steps {
    invariant agent.settings == settings and rounds_away >= 0
    invariant if agent.seat()?.activity is some(:checking(trial)) {
      rounds_away == trial.free_rounds < settings.confirm_rounds
    } else {
      (rounds_away > 0) == agent.stay().is_just_back
    }

    round = request_or_round(edit agent, step) else continue
    held = agent.held_option()
    check_has_ended = rounds_away > 0 and agent.phase() != :checking
    option = agent.choose(round.random)
    if check_has_ended and held != option { return false }
    agent.observe(round.outcome) catch _ { continue }

    was_away = held is not none and held != option and agent.held_option() != option
    rounds_away = if was_away { rounds_away + 1 } else { 0 }
    if rounds_away > settings.confirm_rounds { return false }
  }

  true
}

// A check stays with its option for as long as that pays and looks better, and after the set number
// of such rounds the agent moves there. Any other round ends the check with the agent back on its
// own, so it's never away for longer than that.
pub fn moves_to_a_better_vacancy(settings: Settings, steps: [Step], watched: Size) -> Bool {
  claim result

  var agent = Agent.new(settings), in_a_row = 0
  for step in steps {
    invariant agent.settings == settings and 0 <= in_a_row < settings.confirm_rounds
    invariant in_a_row == if agent.phase() == :checking { agent.free_rounds_on(watched) } else { 0 }

    round = request_or_round(edit agent, step) else continue
    held = agent.held_option()
    option = agent.choose(round.random)
    if in_a_row > 0 and option != watched { return false }
    agent.observe(round.outcome) catch _ { continue }
    if option != watched or held == watched { continue }
    own = held else continue

    is_better = round.outcome is :reward(_) and looks_better(agent, watched, own)
    in_a_row = if is_better { in_a_row + 1 } else { 0 }
    moves = in_a_row == settings.confirm_rounds
    if moves { in_a_row = 0 }
    if agent.held_option() != if moves { watched } else { own } { return false }
    if agent.phase() != if in_a_row > 0 { Phase.checking } else { Phase.settled } { return false }
  }

  true
}
