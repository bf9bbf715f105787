# Reviews

## 2027-01-09, at eaa7710
Two bugs. In both, many agents are asked for the same option, within every limit that NOTES.md and README.md set. I found none in a single agent, or in a group that gets no requests.

In the large groups below, option `o` pays `o` plus or minus up to 1, and settings that aren't named have their defaults. The agents explore for 200 rounds for each option, and then play 20,000 more before anything is asked. Each run has its own seed.

### Bugs
**1. Requests for a real vacancy keep a group from taking it.**
- Input: 50 agents on 200 options, with `confirm_rounds: 20`. The holder of the best option leaves. While that option is vacant, each agent is asked to check it once in every 100 rounds, in a random round of its own.
- Right answer: someone takes it, about as soon as with no requests, when that took 27 to 169 rounds in 10 runs. Rule 7 and README.md's "When a group stays settled" promise moving up with these settings and this many requests, and the call is there to speed it up.
- What it did: in 8 runs of 10, the option was still vacant after 100,000 rounds. The other two took 45,009 and 65,370.
- Other sizes: 30 agents on 40 options typically took about 5,000 rounds, and about 60 with no requests. With `confirm_rounds: 10`, 200 agents on 200 left it vacant for 100,000 rounds in all 4 runs. With the default of 3, they took it within 640.

**2. One request to each agent unseats a holder, with the default settings.**
- Input: 50 agents on 200 options. Each is asked once to check the best option, after a random delay below 20 rounds, as in README.md's example for ten agents. The news is wrong or late, and the option has a holder.
- Right answer: each goes back to its own, and the group stays settled. README.md says that requests unseat holders only when they come more than once in `check_interval` rounds. It sets no limit on how many agents are asked, and doesn't say that the delay has to grow with them.
- What it did: the holder gave up its option in 19 runs of 20, rightly by rule 3. If the same requests come every 100 rounds, 31 to 36 rounds in 100 are unsettled, against 0.0 with none.
- Other sizes: on 40 options, the holder was unseated in 0 runs of 40 with 10 agents, 3 with 20, and 17 with 30. With delays below 100 rounds, the 50 agents unseated it in 0 runs of 20.

### For the owner to decide
These are outside what's promised, or are known limits, but each could hurt a user.
- **README.md's `on_quiet` can feed itself.** A check leaves the agent's own channel quiet, which sounds like a vacancy. If every agent is asked as soon as a channel has been quiet for one round, three agents on six options are paid in 34% of rounds and not 98%, all through 20,000 rounds. Thirty on 40 fall to 12 to 20% even if they wait for two quiet rounds. Waiting for three was harmless. Should README.md warn of this?
- **An agent that's asked in every round never returns to its option, but still reports holding it.** Another took it, and both reported the same `held_option()` in 9,954 rounds of 10,000. This belongs with the open question on frequent requests.
- **A latecomer overcounts a settled group.** It estimated 5 agents where there were 4 on six options, 69 for 51 on 100, and 100 for 66 on 100. README.md says that agents may join at any time, and doesn't mention this.
- **Latecomers unseat holders.** Three who joined three others on six options did so in 93 runs of 100. One alone never did.
- **Too many agents ruin it for all.** On six options, 98% of choices are paid with 6 agents, 70% with 7, and 14% with 12.
- **A request does little for an option that has got better, unless the agent forgets.** One that went from paying 1 to 12, against the held option's 6, was taken after 171 requests.
- **With a window alone, an outage is for good.** After 500 bad rounds on the best option, an agent was still off it 100,000 rounds later.
- **Settings outside the advised ranges are accepted in silence.** README.md's figures for `check_interval: 2` and `collision_limit: 1` held.
- **With no window, rounding builds up,** which is more than rule 10 allows if it's read strictly. A million rewards of B and then a million of B + 1 should give B + 0.5. They give B + 0.4965 for B = 1e9, and just B for 1e12. Also, the rewards 0, 0, 1 rank behind 1, 0, 0 by a last digit, and NOTES.md warns of such ties only with a window.

### What I tried that held
- README.md's first two examples, from a new project by `stet add`, and the demo and test/cost.stet.
- 375,000 random calls on 1,500 agents, with every report compared to a separate model that uses exact fractions. They had up to 300 options, windows and stale ages from 1 to 2^56, calls out of order, and requests in every phase. Rewards were tied, huge, tiny, negative zero or not finite. Means were off by at most 5 units in the last place of the largest remembered reward.
- Groups of 30 to 100 at the edges of the advised settings, with and without forgetting, and groups asked for random options. All stayed settled.
- One agent on a million options: 5.1 million rounds took 2.5 s, or 12 s with a window and a stale age.
