# chairs
A Stet package that lets independent agents learn which options are best and settle on different ones, without talking. They might be radios choosing channels, or workers choosing queues. Each runs its own `Agent`, and uses only its own rewards and collisions. The method is "musical chairs" (Rosenski, Shamir and Szlak, 2016), with checks for vacancies added.

## Using it
Add this folder to your program with `stet add DIR local/chairs`. In each round, ask the agent for an option, use it, and tell the agent what came of it.

```stet
import local/chairs { Agent, Outcome, Settings }

// This stands in for your radio. Higher channels are better, but someone else is on channel 3.
fn transmit(channel: Size) -> Outcome {
  if channel == 3 { :collision } else { :reward(F64(channel)) }
}

fn main() {
  var agent = Agent.new(Settings { options: 4, explore_rounds: 800 })
  for _ in 0..2000 {
    channel = agent.choose(Random.bytes(8).load_le64(0))
    agent.observe(transmit(channel))
  }

  if agent.held_option() is some(channel) { Console.print("settled on {channel}") }  // 2
}
```

The package reads no clock and draws no random numbers. Give each agent a source of its own, since two that get the same numbers can collide forever. demo/main.stet has three radios that share six channels.

| Call | What it does |
|-|-|
| `choose(random)` | Returns this round's option, counting from 0. Until `observe`, calling again returns the same one. |
| `observe(outcome)` | Ends the round with `:reward(x)`, for any finite x, or `:collision`. It fails if nothing was chosen or x isn't finite. |
| `request_check(option)` | Asks a settled agent to check an option soon. See "Checking an option on request". |
| `phase()` | One of the four phases below. |
| `held_option()` | The option that the agent has settled on, or none. |
| `estimated_agents()` | How many agents there seem to be, including this one. It's fixed once exploring ends. |
| `mean_reward(option)` | The mean of the option's remembered rewards, or none until it has paid. Asking about an option that doesn't exist panics, here and in the next two rows. |
| `reward_count(option)`, `remembered_count(option)` | How many rewards the option has paid in the agent's whole life, and how many of those are remembered. |
| `is_stale(option)` | Whether the option has paid, but not in the latest `stale_age` rounds. |
| `ranking()` | Every option by mean reward, highest first, after any that have never paid. Ties are in order of number. |
| `collisions_in_a_row()` | The current run of collisions on the held option. |

## Phases and settings
1. **`:exploring`**: it chooses at random, to learn the rewards and the collision rate.
2. **`:seeking`**: it tries the best options at random, until one is free.
3. **`:settled`**: it stays on its option. Enough collisions in a row send it back to seeking.
4. **`:checking`**: now and then it tries an option that might be better, or one that you request, and moves if that's better and vacant. Otherwise it goes back to its own.

| Setting | Default | Meaning |
|-|-|-|
| `options` | | How many options there are. |
| `explore_rounds` | | How long to explore. 200 for each option is a good start, and noisy or close rewards need more. |
| `confirm_rounds` | 3 | An option is free once it has paid this many rounds in a row. Below 3, agents more often take an option whose holder is away on a check. |
| `collision_limit` | 8 | A settled agent gives up its option at this many collisions in a row. Keep it well above 1, since other agents' checks cause single collisions. |
| `check_interval` | 100 | A check falls due after a random number of rounds on the held option, from half of this to all of it. In a crowd it may then be delayed. |
| `trusted_rewards` | 30 | An option that remembers fewer rewards than this is worth checking, however poor they were, unless they fill the window. |
| `window` | none | Each option remembers at most this many of its latest rewards. |
| `stale_age` | none | An option is stale once this many more rounds have ended since it last paid. It's then worth checking. |

Each that's set is at least 1, and `check_interval` is at least 2.

Agents may join and leave at any time. They need to share rounds, and to be no more than the options. Unless it's told to forget, an agent's means cover its whole life, so it's slow to notice that an option has got better or worse, and after `trusted_rewards` rewards it only checks one that looks worse on request. Checks never stop, and with the defaults they make up to about 3 choices in 100 collide. Rarely, an agent takes an option whose holder is away on a check, and then they collide there until one or both give it up and search again.

## How long a check waits
If many agents checked one option as often as a few do, they would unseat its holder, or keep each other from taking it. So in a crowd, a check that's due starts after a random delay. An agent's *longest delay* is:
- 0, if it estimates ten agents or fewer, its `confirm_rounds` is at most 3 and its `check_interval` is at least 100, as with the defaults.
- Otherwise (`estimated_agents()` − 1) × the rounds for each rival. Those are 3 × `confirm_rounds`, or the whole part of 600 / `collision_limit`² if that's more, and with the defaults they're 9.

| Kind of check | The longest wait, in rounds on the held option | 10 agents | 50 agents | 50, with `confirm_rounds: 20` |
|-|-|-:|-:|-:|
| Requested | The longest delay, from the first new choice after the request | 0 | 441 | 2,940 |
| The agent's own, if an option deserves one and no request is waiting | The longest delay or `check_interval`, whichever is more, from when it settled or its last check ended | 100 | 441 | 2,940 |

Two things can add to those. A check waits for a run of collisions on the held option to end, which takes at most `collision_limit` rounds. And after a check that doesn't move it, an agent spends a round on its own option before it starts another.

For an agent's own check, the longest delay is divided by the number of options that deserve one, so an agent with many to check waits no more than `check_interval`. A group takes a vacancy much sooner than these figures suggest, since it only needs one agent to come. Fifty agents on 200 options typically take the best in about 20 rounds, or 80 with `confirm_rounds: 20`.

## Checking an option on request
If you hear that an option has been freed, point the agent at it:

```stet
fn on_quiet(edit agent: Agent, channel: Size) {
  agent.request_check(channel) catch refusal {
    match refusal {
      :wrong_phase => Log.line("it's exploring, seeking or already checking, so ask again later")
      :already_held => Log.line("it already holds channel {channel}")
    }
  }
}
```

The check is due at once, without the rest of the wait, and whether or not the option deserves one. It starts with the next new choice, unless it's held back as above. From there it's an ordinary check, and a new wait follows it.

- Asking isn't a round, and changes no report. A round whose option has been chosen keeps it.
- A request is used up when its check starts. Until then, the agent makes no other check. A later request that's accepted replaces it, and never puts the check off. It's dropped if the agent gives up its option.
- A refusal is a `RequestRefusal`, and changes nothing. The phase is tested first. Asking for an option that doesn't exist panics, in any phase.

**Agents who start checking the same option in the same round will collide, and each then goes back to its own.** The same happens if one starts while another is still checking it. Agents in a crowd spread their checks by themselves, but those whose longest delay is 0 don't. So when several of those hear the same news, ask each once, after a random delay of its own. Say that the best placed of ten agents on 40 options leaves, and each option that's vacated is requested of the agents to whom it looks better. The group typically moves up in about 30 rounds with delays of up to 20 rounds, but in about 350 with no delays, and 460 with no requests. Fifty agents on 200 options take about 270 with no delays, and thousands with no requests.

**A check makes the agent's own channel go quiet, which can sound like a vacancy.** If three agents on six channels are all asked for any channel that has been quiet for one round, each check sets off more, and they're paid in 33 rounds of 100 and not 98. A holder is never away for more than `confirm_rounds` rounds in a row, so only ask once a channel has been quiet for longer than that.

Ask when there's news, and not in every round. Very frequent requests are held back, since the agent comes back to its own option between checks, and in a crowd delays each one. But they still cost it rewards, and may crowd out its own checks. Each check starts the wait over, so an agent that's asked more often than it waits makes none of its own. In a crowd, even one request in each `check_interval` makes them rarer.

## Following options that get better or worse
Let the agent forget, with either setting or both:

```stet
var agent = Agent.new(Settings { options: 6, explore_rounds: 1200, window: 100, stale_age: 2000 })
```

- **A `window` lets it leave an option that has got worse.** The mean covers only the latest rewards. Start with 100, and use more if rewards are noisy or close. With a window alone, an agent that leaves an option during an outage may never come back, so usually set both.
- **A `stale_age` lets it find one that has got better.** An option that hasn't paid for that long is checked again. It keeps its mean until it next pays, and then remembers only that reward. Start with 3 × `options` × `check_interval`, or a little more. An agent checks one option at a time, so with a short age it never learns much about any of them.

The table gives a group's percentage of what the best options would pay. Rewards are 1 or 0, collisions earn nothing, and the other settings are as advised. After a long time, either nothing changes, or the best option's chance *drops* to 0, or the worst one's *rises* to 1.

| Group | `window` | `stale_age` | No change | Drop | Rise |
|-|-:|-:|-:|-:|-:|
| 3 agents on 6 options | none | none | 98.2 | 78.2 | 84.6 |
| | 100 | none | 98.2 | 96.5 | 84.6 |
| | none | 2,000 | 98.1 | 76.7 | 95.3 |
| | **100** | **2,000** | **98.0** | **97.1** | **95.6** |
| | 3 | 2,000 | 94.2 | 92.3 | 94.7 |
| | 100 | 100 | 93.8 | 93.5 | 93.6 |
| 10 agents on 40 options | none | none | 97.6 | 94.1 | 94.7 |
| | 100 | none | 97.6 | 97.1 | 94.7 |
| | 100 | 2,000 | 89.4 | 89.4 | 90.1 |
| | 100 | 12,000 | 96.1 | 95.9 | 96.3 |
| 50 agents on 200 options | none | none | 97.4 | 96.5 | 96.8 |
| | 100 | none | 97.4 | 97.2 | 96.8 |
| | 100 | 2,000 | 86.2 | 86.4 | 86.6 |
| | 100 | 60,000 | 95.8 | 95.8 | 95.8 |

The six options' chances are 0.45, 0.8, 0.1, 0.95, 0.25 and 0.62, and the others' are evenly spaced from 0.05 to 0.95. The three groups first play 20,000, 108,000 and 440,000 rounds. They're then scored over 10,000, 50,000 and 200,000, or twice that for a rise, and averaged over 400, 40 and 10 runs.

So with few options, forgetting gains a lot and costs almost nothing. With many, a window is still nearly free, but even the advised stale age costs about 1.5 points. It only pays there if enough of the options change.

A million rounds with a window of 1,000 take about 15 ms in an optimized build, and a larger window takes about as long. A window grows as rewards fill it, to about 40 bytes for each. Without one, no list of rewards is stored.

## When a group stays settled
Agents end up on different options, and move up to better vacancies, with the defaults and with settings in these ranges. Other settings are accepted, and all that's proved below holds for them, but the group may never come to rest. The figures are for six agents on six options, long after exploring, with one setting changed. A round is *unsettled* if some agent has no option to itself.

| Keep | Or else |
|-|-|
| `check_interval` at 50 or more | Checks waste rounds, and now and then unseat a holder. At 2, a sixth of all choices collide. |
| `collision_limit` at 5 or more | A few checks in a row unseat a holder. At 2, about 1 round in 100 is unsettled, and at 1 it's about 38. |
| `confirm_rounds` at 3 or more | Agents take options whose holders are away. At 1, nearly 1 round in 100 is unsettled. |
| `confirm_rounds` at a fifth of `check_interval` or less | Checks have to be so far apart that moving up is slow. At 300, it takes over 5,000 rounds in about 1 run of 6. |
| `trusted_rewards` at 30 or more | A few unlucky rewards can hide a better option for good. |
| `window` unset, or at 50 or more | Agents move on luck. At 3, three agents are on the three best options in only 5 to 7 rounds of 10. |
| `stale_age` unset, or at 3 × `options` × `check_interval` or more, which is 1,800 here | Agents judge by a few rewards, and move on luck. At 100, three agents are on the three best options in about 6 rounds of 10. |
| Requests to an agent at one in `check_interval` rounds or fewer, on average | They crowd out its own checks, so it may not move up, but the group mostly stays settled. With one for a random option in every 5 rounds, about 1 round in 1,000 is unsettled, and with one in every round it's about 4 in 100, or 17 with a `collision_limit` of 5. |

A large group comes to rest and takes its best option even if all of its agents want the same one, or are all asked for it in every round. When one option pays 2 and the rest pay 1, 200 agents on 200 options are unsettled in under 1 round in 1,000. A group whose longest delay is 0 has no such guard against requests. If ten agents are each asked for the same option in one round of 5, they're unsettled in 96 rounds of 100, and even three that are asked for a vacancy in every round can keep it empty.

Even in those ranges, it's a matter of chance:
- Agents that forget stay on different options even with short memories: on six options, under 1 round in 1,000 is unsettled. But they never stop moving on luck altogether. With the advised values, such as a window of 100 with a stale age of 2,000, they're on the very best of the six in about 9 rounds of 10 or more. Among many close options, they keep trading good ones for others that are nearly as good.
- A large group is unsettled now and then. Near the first two limits, that's under 1 round in 100 for up to 200 agents. For 1,000 agents on 1,000 options it's up to about 9, or 2 with the defaults.
- Moving up takes longer with more options, or a longer `check_interval`. With the defaults, allow 2,000 rounds for six options, and 15,000 or more for 40.
- Options that are too close to tell apart are shared out, but a slightly better one may stay vacant.
- A latecomer can unseat a holder for a while. That's common with two options, and rare with four or more. Several that explore at once often do it, however many options there are.
- A group that has grown a lot is slow to settle again, since the first agents don't count the later ones. On 100 options, 50 agents who are joined by 50 more take about 10,000 rounds after exploring, where 100 who start together take about 150.

## What's proved
These hold for one agent, for all settings, random numbers, outcomes and requests. Nothing is proved about groups, not even that agents end up on different options. The claims about an agent's whole life are in proved.stet.

An option *pays* whenever it gives a reward, even one of 0 or less. Options are compared by their reported means, so rounding can break a tie.

**What it reports**
- A collision changes no option's reward count, mean or remembered rewards. A reward adds one to the count of the option that was chosen, and changes none of those for any other option.
- An option is stale exactly when it has paid, and at least `stale_age` rounds have ended since its latest reward.
- An option remembers all of its rewards, with two exceptions. A `window` keeps only that many of the latest, and a reward on a stale option replaces all the earlier ones. So an option that has paid always remembers at least one.
- A mean is none exactly when the option has never paid. Otherwise it's finite, and between the least and the greatest of the option's remembered rewards.
- With a window, a mean is worked out from the remembered rewards and from no others, and at most a window of them is stored. That the formula gives their plain mean is only tested.
- With no window, each reward moves the mean by the right amount apart from rounding, if the reward and the mean are at most 1e50 in size. How rounding adds up over many rewards is only tested.
- The ranking has each option exactly once: first any that have never paid, and then the rest from the highest mean down. Ties are in order of number.
- The estimated number of agents is a whole number from one to the number of options. It's one if no round of exploring collided, and the number of options if they all did. It doesn't change after exploring. How close it is to the true number is only tested.

**The rules that it keeps**
- It only chooses options that exist.
- Once settled, it goes back to seeking exactly when it has collided on the held option in `collision_limit` consecutive rounds. No earlier collision moves it.
- It only takes an option that has just paid it in `confirm_rounds` consecutive rounds. It only trades the held option for one with a higher mean.
- After a check that doesn't move it, it spends the next round on the held option, however it's asked. It's never away from the option that it holds for more than `confirm_rounds` rounds in a row.
- Without a request, it only checks an option that *deserves* it. That's one which has a higher mean than the held option, or is stale, or remembers too few rewards: fewer than `trusted_rewards`, and not a full window.
- Before a check that wasn't requested, it spends at least half of `check_interval` rounds on the held option, counting from when it settled or its last check ended.
- A request leads to one check at most, and only of the option that it named. One that's been replaced or dropped leads to none.
- For an option that exists, `request_check` fails with `:wrong_phase` exactly when the phase isn't `:settled`, and otherwise with `:already_held` exactly when it names the held option. A refused request changes nothing. An accepted one changes no report, nor an option that's already been chosen.
- `observe` fails exactly when nothing was chosen or the reward isn't finite, and then changes nothing.

**That it makes progress**
- It explores for exactly `explore_rounds` rounds, choosing the random number modulo the number of options. It then seeks, and never explores again.
- A seeker stays with an option while that pays, and settles there as soon as it has paid in `confirm_rounds` consecutive rounds.
- If an option goes on deserving a check and no request is waiting, a check is ready after at most `check_interval` rounds on the held option, or the longest delay if that's more. It may go to another option, so it isn't proved that any given one gets its turn.
- An accepted request's check takes the place of any other, and is ready after at most the longest delay. Asking again, for any option, neither adds to that limit nor changes the delay that's been drawn for it.
- A check that's ready starts with the next new choice, unless the agent has just come back from another or is in a run of collisions. It then starts in the round after the next reward on the held option, unless the agent has given that up.
- A check stays with its option while that pays and has a higher mean than the held one, and the agent moves there after `confirm_rounds` such rounds. Any other round ends the check, and the agent keeps the option that it held.

The proofs rely on what the standard library says of its lists and sorting.

## What's only tested
- The means' accuracy with a window, over many rewards or for huge ones, and how close the estimated number of agents is.
- The time that a window takes, in test/cost.stet. Its memory was measured by hand.
- What forgetting gains and costs. tests/changes.tests repeats the table's rows for six options and three of those for 40, with fewer runs. The rest were measured once.
- Which option a seeker tries, when it leaves one after a collision, how its search widens, which of the deserving options is checked, and how the waits and delays vary below their limits. tests/model.tests compares every choice with that of a plain model, with and without requests, and tests/delays.tests has the delays of larger crowds.
- Everything about groups: that agents settle on different options and on the best ones, and move up when one leaves. The tests simulate groups from fixed seeds, on 1 to 200 options, with tied, negative and extreme rewards, latecomers, departures, wrong estimates and too many agents. tests/limits.tests tries settings at the edges of the ranges above and beyond them, and draws settings from within them for groups of up to 42. tests/vacancies.tests has groups that get requests, and repeats most of the figures for those roughly, with fewer runs. tests/crowding.tests has groups of up to 200 that all want one option or are all asked for it, and draws advised settings for groups of up to 60. The figures for 1,000 agents, for quiet channels, for fifty agents moving up on request and for small groups that keep being asked for one option were measured once.

Checked at run time: that each setting is at least its minimum, that an option which you ask about or request exists, and that no count passes 2^56.
