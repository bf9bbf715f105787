# chairs
This Stet package lets independent agents learn which options are best and settle on different ones, without talking. They might be radios choosing channels, or workers choosing queues, who all lose when two pick the same one. Each runs its own `Agent`, which uses only its own rewards and collisions. The method is "musical chairs" (Rosenski, Shamir and Szlak, 2016), with checks for vacancies added.

## Running an agent
Add this folder to your project with `stet add DIR local/chairs`. In each round, ask the agent for an option, use that option, and tell the agent what came of it. Save this as src/main.stet, and `stet run src/main.stet` prints `settled on 2`.

```stet
import local/chairs { Agent, Outcome, Settings }

// This stands in for your radio. Higher channels are better, but someone else is on channel 3.
fn transmit(channel: Size) -> Outcome {
  if channel == 3 { :collision } else { :reward(F64(channel)) }
}

fn main() {
  var agent = Agent.new(Settings { options: 4, explore_rounds: 800 })
  for _ in 0..2000 {
    channel = agent.choose(Random.bytes(8).load_le64(0))
    agent.observe(transmit(channel))
  }

  if agent.held_option() is some(channel) { Console.print("settled on {channel}") }
}
```

An agent goes through four phases.
1. While it's `:exploring`, it chooses at random, to learn the rewards and count its rivals.
2. While it's `:seeking`, it tries the best options at random, until one is free.
3. Once it's `:settled`, it stays on that option, unless a run of collisions sends it back to seeking.
4. Now and then it's `:checking` another option, and moves there if that's better and vacant.

Agents may join and leave at any time, but they need to share rounds, and to be no more than the options. demo/main.stet has three radios that share six channels.

**Give each agent its own source of random numbers,** since two that get the same ones can collide forever. The numbers must be uniform in their low bits too, so a plain linear congruential generator or a scaled-up float won't do.

## What's proved and what's only tested
The proofs are about one agent, and hold for all settings, random numbers, outcomes and requests. **Nothing is proved about groups,** not even that agents end up on different options. Below, an option *pays* whenever it gives a reward, even one of 0 or less.

**Its reports are proved to follow these rules.**
- A collision changes no count, mean or remembered reward. A reward counts once, for the option that was chosen.
- An option remembers, forgets and goes stale exactly as `window` and `stale_age` say.
- An option has a mean exactly when it has paid. The mean is finite, and lies between the least and the greatest remembered reward.
- With a window, a mean comes from the remembered rewards alone, and no more are stored. Without one, each reward moves the mean by the right amount apart from rounding, for numbers up to 1e50 in size.
- The ranking has each option once, in order.
- The estimated number of agents is from one to the number of options, and is fixed after exploring. It's one if no round of exploring collided, and the number of options if all did.

**It's proved to keep these rules.**
- It only chooses options that exist.
- It gives up its option exactly when it has collided there in `collision_limit` rounds in a row.
- It only takes an option that has just paid in `confirm_rounds` rounds in a row, and only trades its own for one with a higher mean.
- It's never away from its option for more than `confirm_rounds` rounds in a row, and spends a round there after any check that doesn't move it.
- Unless it's asked, it only checks an option that deserves it, and only after at least half of `check_interval` rounds on the held option.
- A request leads to one check at most, of the option that it named, and to none if it's replaced or dropped.
- `observe` and `request_check` fail exactly when "Calls" says that they do, and then change nothing. An accepted request changes no report.

**It's proved to make progress.**
- It explores for exactly `explore_rounds` rounds, choosing the random number modulo the number of options, and never explores again.
- A seeker stays with an option while that pays, and settles as soon as it's confirmed free.
- A check starts within the longest wait that's given below, and asking again never adds to that. It isn't proved that each deserving option gets its turn.
- A check goes on while its option pays and has a higher mean than the held one, and the agent moves after `confirm_rounds` such rounds. Any other round ends the check, and the agent keeps its own.

**The rest is only tested.**
- Simulated groups on 1 to 200 options show that agents settle on different options, take the best ones and move up, and what forgetting and requests do for them. Some of the warnings and limits below were only measured once, such as the figures for 1,000 agents.
- Tests show how accurate the means are, how close the estimate is, and how long a window takes. Its memory was measured by hand.
- A plain model checks every choice, including which option is tried or checked, and how waits and delays vary below their limits.

The proofs rely on what the standard library says of its lists and sorting, and those about an agent's whole life are in proved.stet. The program checks as it runs that each setting is at least its minimum, that an option which you name exists, and that no count passes 2^56.

## Calls
Options are numbered from 0, and naming one that doesn't exist panics, in any phase.

| Call | What it does |
|-|-|
| `choose(random)` | Returns this round's option. Until `observe`, calling again returns the same one. |
| `observe(outcome)` | Ends the round with `:reward(x)` or `:collision`. It fails if nothing was chosen, or else if x isn't finite. |
| `request_check(option)` | Asks the agent to check an option soon. It fails with a `RequestRefusal`, which is `:wrong_phase` unless the phase is `:settled`, or else `:already_held` for the held option. |
| `phase()` | Returns one of the four phases. |
| `held_option()` | Returns the option that the agent has settled on, or none. |
| `estimated_agents()` | Says how many agents there seemed to be while it explored, including itself. |
| `mean_reward(option)` | Returns the mean of the option's remembered rewards, or none until it has paid. |
| `reward_count(option)` | Says how many rewards the option has paid in the agent's whole life. |
| `remembered_count(option)` | Says how many of those are remembered. |
| `is_stale(option)` | Says whether the option has paid, but not in the latest `stale_age` rounds. |
| `ranking()` | Lists the options that have never paid, and then the rest from the highest mean down. Ties are in order of number. |
| `collisions_in_a_row()` | Says how long the current run of collisions on the held option is. |

## Settings
Each setting is at least 1, and `check_interval` is at least 2. Values outside the advised ranges are accepted, and the proofs still hold, but the group may never come to rest.

| Setting | Default | Meaning | Advice |
|-|-|-|-|
| `options` | | This is how many options there are. | |
| `explore_rounds` | | The agent explores for this long. | Start with 200 for each option. Noisy or close rewards need more. |
| `confirm_rounds` | 3 | An option is free once it has paid this many rounds in a row. | Keep it from 3 to a fifth of `check_interval`. With less, agents take options whose holders are away. With more, they're slow to move up. |
| `collision_limit` | 8 | A settled agent gives up its option at this many collisions in a row. | Keep it at 5 or more, or other agents' checks unseat holders. |
| `check_interval` | 100 | A check falls due after a random number of rounds, from half of this to all of it. | Keep it at 50 or more, or checks waste rounds and sometimes unseat a holder. |
| `trusted_rewards` | 30 | An option that remembers fewer rewards is worth checking, unless they fill the window. | Keep it at 30 or more, or bad luck can hide a better option for good. |
| `window` | none | An option remembers at most this many of its latest rewards. | If it's set, keep it at 50 or more, or agents move on luck. |
| `stale_age` | none | An option is stale once this many more rounds have ended since it last paid. It keeps its mean until it next pays, and then remembers only that reward. | If it's set, keep it at 3 × `options` × `check_interval` or more, or agents move on luck. |

## Following options that get better or worse
By default a mean covers the agent's whole life, so the agent is slow to notice a change, and stops checking an option that looks worse. Two settings let it forget, and it's usually best to use both:

```stet
var agent = Agent.new(Settings { options: 6, explore_rounds: 1200, window: 100, stale_age: 2000 })
```

- **A `window` lets it leave an option that has got worse.** Start with 100, and use more if rewards are noisy or close. A window takes about 40 bytes for each reward in it, and a larger one takes about as much time.
- **A `stale_age` lets it find one that has got better,** since a stale option is checked again. Start with the least that's advised, or a little more.

With a window and no stale age, an agent can lose an option for good, through noise or an outage, and a group can fail to move up.

With few options, forgetting gains a lot and costs almost nothing. With many, a stale age only pays if enough of the options change. This table gives a group's percentage of what the best options would pay.

| Group | `window` | `stale_age` | Nothing changes | The best stops paying | The worst becomes the best |
|-|-:|-:|-:|-:|-:|
| 3 agents on 6 options | none | none | 98 | 78 | 85 |
| | 100 | 2,000 | 98 | 97 | 96 |
| 10 agents on 40 options | none | none | 98 | 94 | 95 |
| | 100 | 12,000 | 96 | 96 | 96 |

## How long a check waits
Another option *deserves* a check if it has a higher mean than the held one, is stale, or remembers fewer than `trusted_rewards` rewards and less than a full window. In a crowd, a check that's due starts after a random delay, so that checks don't unseat a holder or keep a vacancy empty. An agent's *longest delay* is fixed once it has explored.
- It's 0 if the agent estimates ten agents or fewer, `confirm_rounds` is at most 3 and `check_interval` is at least 100, as with the defaults.
- Otherwise it's (`estimated_agents()` − 1) × the rounds for each rival. Those are 3 × `confirm_rounds`, or the whole part of 600 / `collision_limit`² if that's more. With the defaults they're 9.

| Kind of check | The longest wait, in rounds on the held option | 10 agents | 50 agents | 50, with `confirm_rounds: 20` |
|-|-|-:|-:|-:|
| Requested | The longest delay, from the first new choice after the request | 0 | 441 | 2,940 |
| The agent's own, if an option goes on deserving one and no request is waiting | The longest delay or `check_interval`, whichever is more, from when it settled or its last check ended | 100 | 441 | 2,940 |

Two things can add to those. A check waits for a run of collisions on the held option to end, which takes at most `collision_limit` rounds. And after a check that doesn't move it, an agent spends a round on its own option. A group usually takes a vacancy much sooner, since it only needs one agent to come.

## Checking an option on request
If you hear that an option has been freed, point the agent at it:

```stet
fn on_quiet(edit agent: Agent, channel: Size) {
  agent.request_check(channel) catch refusal {
    match refusal {
      :wrong_phase => Log.line("it's exploring, seeking or already checking, so ask again later")
      :already_held => Log.line("it already holds channel {channel}")
    }
  }
}
```

The check is due at once, whether or not the option deserves one, and starts with the next new choice unless it has to wait as above. It's then an ordinary check, and a new wait follows it. Asking isn't a round, and a round whose option has been chosen keeps it.

Until that check starts, the agent makes no other. A later request that's accepted replaces the first, and keeps what's left of its delay. Giving up the held option drops it.

- **In a small group, ask each agent once, after a random delay of your own,** such as up to 20 rounds. An agent whose longest delay is 0 starts at once, and agents that check one option together collide and go back to their own. If several keep being asked for the same option, they can unseat its holder or keep it empty. A large group spreads its checks by itself.
- **Only ask once a channel has been quiet for more than `confirm_rounds` rounds.** A check makes the agent's own channel go quiet, which sounds like a vacancy, so each check could set off more.
- **Ask an agent no more than once in `check_interval` rounds, on average.** More requests cost it rewards and crowd out its own checks, so it may not move up. In a crowd, even that many make its own checks rarer. A large group still stays settled, and with the defaults so does a small one in over 9 rounds of 10, unless several agents keep being asked for the same option.

## Limits
Even with the advised settings, settling and moving up are likely and not certain.

**A group can be disturbed.**
- Checks never stop, and with the defaults they make up to about 3 choices in 100 collide.
- Rarely, an agent takes an option whose holder is away on a check, and they collide there until one or both give it up.
- In a large group, some agent is now and then without an option of its own. That's under 1 round in 100 for up to 200 agents. For 1,000 it's about 2 with the defaults, and up to 9 at the tightest advised settings.
- A latecomer can unseat a holder for a while. That's common with two options, or when several explore at once.
- A latecomer overcounts a settled group.
- A group that has grown a lot can take thousands of rounds to settle again, since the first agents don't count the later ones.

**An agent can miss a better option.**
- Moving up takes time. With the defaults, allow 2,000 rounds for six options, and 15,000 or more for 40. A longer `check_interval` needs more.
- Options that are too close to tell apart are shared out, but a slightly better one may stay vacant.
- Agents that forget never quite stop moving on luck, especially among many close options.
- An agent stays on an option that an outsider often uses, since collisions don't lower its mean.
- Rare, large rewards can be overlooked.
- With no window, rounding builds up over many rewards, and can break a tie.
