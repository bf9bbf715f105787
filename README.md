# chairs
A Stet package that lets independent agents learn which options are best and settle on different ones, without talking. They might be radios choosing channels, or workers choosing queues. Each runs its own `Agent`, and uses only its own rewards and collisions. The method is "musical chairs" (Rosenski, Shamir and Szlak, 2016), with checks for vacancies added.

## Using it
Add this folder to your program with `stet add DIR local/chairs`. In each round, ask the agent for an option, use it, and tell the agent what came of it.

```stet
import local/chairs { Agent, Outcome, Settings }

// This stands in for your radio. Higher channels are better, but someone else is on channel 3.
fn transmit(channel: Size) -> Outcome {
  if channel == 3 { :collision } else { :reward(F64(channel)) }
}

fn main() {
  var agent = Agent.new(Settings { options: 4, explore_rounds: 800 })
  for _ in 0..2000 {
    channel = agent.choose(Random.bytes(8).load_le64(0))
    agent.observe(transmit(channel))
  }

  if agent.held_option() is some(channel) { Console.print("settled on {channel}") }  // 2
}
```

The package reads no clock and draws no random numbers. Give each agent a source of its own, since two that get the same numbers can collide forever. demo/main.stet has three radios that share six channels.

| Call | What it does |
|-|-|
| `choose(random)` | Returns this round's option, counting from 0. Until `observe`, calling again returns the same one. |
| `observe(outcome)` | Ends the round with `:reward(x)`, for any finite x, or `:collision`. It fails if nothing was chosen or x isn't finite. |
| `phase()` | One of the four phases below. |
| `held_option()` | The option that the agent has settled on, or none. |
| `estimated_agents()` | How many agents there seem to be, including this one. It's fixed once exploring ends. |
| `mean_reward(option)`, `reward_count(option)` | What an option has paid. The mean is none until it has paid. Asking about an option that doesn't exist panics. |
| `ranking()` | Every option by mean reward, highest first, after any that have never paid. |
| `collisions_in_a_row()` | The current run of collisions on the held option. |

## Phases and settings
1. **`:exploring`**: it chooses at random, to learn the rewards and the collision rate.
2. **`:seeking`**: it tries the best options at random, until one is free.
3. **`:settled`**: it stays on its option. Enough collisions in a row send it back to seeking.
4. **`:checking`**: now and then it tries an option that might be better, and moves if that's better and vacant. Otherwise it goes back to its own.

| Setting | Default | Meaning |
|-|-|-|
| `options` | | How many options there are. |
| `explore_rounds` | | How long to explore. 200 for each option is a good start, and noisy or close rewards need more. |
| `confirm_rounds` | 3 | An option is free once it has paid this many rounds in a row. Below 3, agents more often take an option whose holder is away on a check. |
| `collision_limit` | 8 | A settled agent gives up its option at this many collisions in a row. Keep it well above 1, since other agents' checks cause single collisions. |
| `check_interval` | 100 | A check falls due after a random number of rounds on the held option, from half of this to all of it. |
| `trusted_rewards` | 30 | An option that has paid fewer rewards than this is worth checking, however poor they were. |

Each is at least 1, and `check_interval` is at least 2.

Agents may join and leave at any time. They need to share rounds, and to be no more than the options. Means cover an agent's whole life, so it's slow to notice that an option has got better or worse. Checks never stop, and with the defaults they make about 2 or 3 rounds in 100 collide. Rarely, an agent takes an option whose holder is away on a check, and then they collide there until one or both give it up and search again.

## What's proved
These hold for all settings, random numbers and outcomes.
- A collision changes no option's reward count or mean. A reward adds one to the count of the option that was chosen, and leaves the others' counts and means alone.
- The estimated number of agents is a whole number from one to the number of options.
- A settled agent is left without an option exactly when it has collided on its own in `collision_limit` consecutive rounds. No earlier collision moves it.
- An agent only chooses options that exist.
- An agent only takes an option that has just paid it in `confirm_rounds` consecutive rounds. It only trades its own for one whose reported mean is higher.
- `observe` fails exactly when nothing was chosen or the reward isn't finite, and then changes nothing.

The proofs rely on what the standard library says of its lists and sorting.

## What's only tested
- The values of the means, the order of the ranking, and how close the estimated number of agents is.
- The timing of exploring and of checks, and which options are tried.
- That agents do settle, on different options and on the best ones, and move up when one leaves. That depends on chance. The tests simulate groups, with latecomers, departures, wrong estimates and too many agents.

Checked at run time: that a search is only told of a reward after it has chosen an option, and that no count passes 2^56.
