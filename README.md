# chairs
A Stet package that lets independent agents learn which options are best and settle on different ones, without talking. They might be radios choosing channels, or workers choosing queues. Each runs its own `Agent`, and uses only its own rewards and collisions. The method is "musical chairs" (Rosenski, Shamir and Szlak, 2016), with checks for vacancies added.

## Using it
Add this folder to your program with `stet add DIR local/chairs`. In each round, ask the agent for an option, use it, and tell the agent what came of it.

```stet
import local/chairs { Agent, Outcome, Settings }

// This stands in for your radio. Higher channels are better, but someone else is on channel 3.
fn transmit(channel: Size) -> Outcome {
  if channel == 3 { :collision } else { :reward(F64(channel)) }
}

fn main() {
  var agent = Agent.new(Settings { options: 4, explore_rounds: 800 })
  for _ in 0..2000 {
    channel = agent.choose(Random.bytes(8).load_le64(0))
    agent.observe(transmit(channel))
  }

  if agent.held_option() is some(channel) { Console.print("settled on {channel}") }  // 2
}
```

The package reads no clock and draws no random numbers. Give each agent a source of its own, since two that get the same numbers can collide forever. demo/main.stet has three radios that share six channels.

| Call | What it does |
|-|-|
| `choose(random)` | Returns this round's option, counting from 0. Until `observe`, calling again returns the same one. |
| `observe(outcome)` | Ends the round with `:reward(x)`, for any finite x, or `:collision`. It fails if nothing was chosen or x isn't finite. |
| `phase()` | One of the four phases below. |
| `held_option()` | The option that the agent has settled on, or none. |
| `estimated_agents()` | How many agents there seem to be, including this one. It's fixed once exploring ends. |
| `mean_reward(option)`, `reward_count(option)` | What an option has paid. The mean is none until it has paid. Asking about an option that doesn't exist panics. |
| `ranking()` | Every option by mean reward, highest first, after any that have never paid. Ties are in order of number. |
| `collisions_in_a_row()` | The current run of collisions on the held option. |

## Phases and settings
1. **`:exploring`**: it chooses at random, to learn the rewards and the collision rate.
2. **`:seeking`**: it tries the best options at random, until one is free.
3. **`:settled`**: it stays on its option. Enough collisions in a row send it back to seeking.
4. **`:checking`**: now and then it tries an option that might be better, and moves if that's better and vacant. Otherwise it goes back to its own.

| Setting | Default | Meaning |
|-|-|-|
| `options` | | How many options there are. |
| `explore_rounds` | | How long to explore. 200 for each option is a good start, and noisy or close rewards need more. |
| `confirm_rounds` | 3 | An option is free once it has paid this many rounds in a row. Below 3, agents more often take an option whose holder is away on a check. |
| `collision_limit` | 8 | A settled agent gives up its option at this many collisions in a row. Keep it well above 1, since other agents' checks cause single collisions. |
| `check_interval` | 100 | A check falls due after a random number of rounds on the held option, from half of this to all of it. |
| `trusted_rewards` | 30 | An option that has paid fewer rewards than this is worth checking, however poor they were. |

Each is at least 1, and `check_interval` is at least 2.

Agents may join and leave at any time. They need to share rounds, and to be no more than the options. Means cover an agent's whole life, so it's slow to notice that an option has got better or worse, and it doesn't check one that looks worse after `trusted_rewards` rewards. Checks never stop, and with the defaults they make about 2 or 3 rounds in 100 collide. Rarely, an agent takes an option whose holder is away on a check, and then they collide there until one or both give it up and search again.

## When a group stays settled
Agents end up on different options, and move up to better vacancies, with the defaults and with settings in these ranges. Other settings are accepted, and all that's proved below holds for them, but the group may never come to rest. The figures are for six agents on six options, long after exploring, with one setting changed. A round is *unsettled* if some agent has no option to itself.

| Keep | Or else |
|-|-|
| `check_interval` at 50 or more | Checks come so often that they unseat holders. At 2, about 10 rounds in 100 are unsettled, and half of all choices collide. |
| `collision_limit` at 5 or more | A few checks in a row unseat a holder. At 2, about 1 round in 100 is unsettled, and at 1 it's about 38. |
| `confirm_rounds` at 3 or more | Agents take options whose holders are away. At 1, nearly 1 round in 100 is unsettled. |
| `confirm_rounds` at a fifth of `check_interval` or less | Agents break up each other's checks of a vacancy. At 300, they seldom move up. |
| `trusted_rewards` at 30 or more | A few unlucky rewards can hide a better option for good. |

Even in those ranges, it's a matter of chance:
- A large group near the first two limits is unsettled now and then. For 30 agents on 30 options, that's under 1 round in 100. It grows with the group, and at 1,000 agents it happens even with the defaults.
- Moving up takes longer with more options, or a longer `check_interval`. With the defaults, allow 2,000 rounds for six options, and 15,000 or more for 40.
- Options that are too close to tell apart are shared out, but a slightly better one may stay vacant.
- A latecomer can unseat a holder for a while. That's common with two options, and rare with four or more. Several that explore at once often do it, however many options there are.
- A group that has grown a lot is slow to settle again, since the first agents don't count the later ones. On 100 options, 50 agents who are joined by 50 more take about 10,000 rounds after exploring, where 100 who start together take about 150.

## What's proved
These hold for one agent, for all settings, random numbers and outcomes. The claims about its whole life are in proved.stet.

**What it reports**
- A collision changes no option's reward count or mean. A reward adds one to the count of the option that was chosen, and leaves the others' counts and means alone.
- A mean is none exactly when its count is 0. Otherwise it's finite, and between the least and the greatest reward that the option has paid.
- Each reward changes its option's reported mean by the right amount apart from rounding, if neither is over 1e50 in size. How rounding adds up over many rewards is only tested.
- The ranking has each option exactly once, in the order given above.
- The estimated number of agents is a whole number from one to the number of options. It's one if no round of exploring collided, and the number of options if they all did. It doesn't change after exploring.

**The rules that it keeps**
- It only chooses options that exist.
- Once settled, it's left without an option exactly when it has collided on its own in `collision_limit` consecutive rounds. No earlier collision moves it.
- It only takes an option that has just paid it in `confirm_rounds` consecutive rounds. It only trades its own for one whose reported mean is higher.
- It only checks an option that *deserves* it, by having a higher mean than its own or fewer than `trusted_rewards` rewards. It first spends at least half of `check_interval` rounds on its own, after settling or after its last check.
- `observe` fails exactly when nothing was chosen or the reward isn't finite, and then changes nothing.

**That it makes progress**
- It explores for exactly `explore_rounds` rounds, choosing the random number modulo the number of options. It then seeks, and never explores again.
- A seeker stays with an option while that pays, and settles there as soon as it has paid in `confirm_rounds` consecutive rounds.
- While some option deserves a check, a settled agent starts one after at most `check_interval` rounds on its own option. If it's then in a run of collisions, it starts in the round after the next reward, unless it has given up its option.
- A check stays with its option while that pays and has the higher mean, and the agent moves there after `confirm_rounds` such rounds. Any other round ends the check, and the agent keeps its own option.

The proofs rely on what the standard library says of its lists and sorting.

## What's only tested
- The means' accuracy over many rewards or for huge ones, and how close the estimated number of agents is.
- Which option a seeker tries, when it leaves one after a collision, how its search widens, which of the deserving options is checked, and how the waits vary. tests/model.tests compares every choice with that of a plain model.
- Everything about groups: that agents settle on different options and on the best ones, and move up when one leaves. The tests simulate groups from fixed seeds, on 1 to 200 options, with tied, negative and extreme rewards, latecomers, departures, wrong estimates and too many agents. tests/limits.tests tries settings at the edges of the ranges above and beyond them, and draws settings from within them for groups of up to 42.

Checked at run time: that each setting is at least its minimum, that an option which you ask about exists, and that no count passes 2^56.
