# Reviews

## 2027-01-09, at eaa7710
Two bugs. In both, many agents are asked for the same option, within every limit that NOTES.md and README.md set. I found none in a single agent, or in a group that gets no requests.

In the large groups below, option `o` pays `o` plus or minus up to 1, and settings that aren't named have their defaults. The agents explore for 200 rounds for each option, and then play 20,000 more before anything is asked. Each run has its own seed.

### Bugs
**1. Requests for a real vacancy keep a group from taking it.**
- Input: 50 agents on 200 options, with `confirm_rounds: 20`. The holder of the best option leaves. While that option is vacant, each agent is asked to check it once in every 100 rounds, in a random round of its own.
- Right answer: someone takes it, about as soon as with no requests, when that took 27 to 169 rounds in 10 runs. Rule 7 and README.md's "When a group stays settled" promise moving up with these settings and this many requests, and the call is there to speed it up.
- What it did: in 8 runs of 10, the option was still vacant after 100,000 rounds. The other two took 45,009 and 65,370.
- Other sizes: 30 agents on 40 options typically took about 5,000 rounds, and about 60 with no requests. With `confirm_rounds: 10`, 200 agents on 200 left it vacant for 100,000 rounds in all 4 runs. With the default of 3, they took it within 640.

**2. One request to each agent unseats a holder, with the default settings.**
- Input: 50 agents on 200 options. Each is asked once to check the best option, after a random delay below 20 rounds, as in README.md's example for ten agents. The news is wrong or late, and the option has a holder.
- Right answer: each goes back to its own, and the group stays settled. README.md says that requests unseat holders only when they come more than once in `check_interval` rounds. It sets no limit on how many agents are asked, and doesn't say that the delay has to grow with them.
- What it did: the holder gave up its option in 19 runs of 20, rightly by rule 3. If the same requests come every 100 rounds, 31 to 36 rounds in 100 are unsettled, against 0.0 with none.
- Other sizes: on 40 options, the holder was unseated in 0 runs of 40 with 10 agents, 3 with 20, and 17 with 30. With delays below 100 rounds, the 50 agents unseated it in 0 runs of 20.

### For the owner to decide
These are outside what's promised, or are known limits, but each could hurt a user.
- **README.md's `on_quiet` can feed itself.** A check leaves the agent's own channel quiet, which sounds like a vacancy. If every agent is asked as soon as a channel has been quiet for one round, three agents on six options are paid in 34% of rounds and not 98%, all through 20,000 rounds. Thirty on 40 fall to 12 to 20% even if they wait for two quiet rounds. Waiting for three was harmless. Should README.md warn of this?
- **An agent that's asked in every round never returns to its option, but still reports holding it.** Another took it, and both reported the same `held_option()` in 9,954 rounds of 10,000. This belongs with the open question on frequent requests.
- **A latecomer overcounts a settled group.** It estimated 5 agents where there were 4 on six options, 69 for 51 on 100, and 100 for 66 on 100. README.md says that agents may join at any time, and doesn't mention this.
- **Latecomers unseat holders.** Three who joined three others on six options did so in 93 runs of 100. One alone never did.
- **Too many agents ruin it for all.** On six options, 98% of choices are paid with 6 agents, 70% with 7, and 14% with 12.
- **A request does little for an option that has got better, unless the agent forgets.** One that went from paying 1 to 12, against the held option's 6, was taken after 171 requests.
- **With a window alone, an outage is for good.** After 500 bad rounds on the best option, an agent was still off it 100,000 rounds later.
- **Settings outside the advised ranges are accepted in silence.** README.md's figures for `check_interval: 2` and `collision_limit: 1` held.
- **With no window, rounding builds up,** which is more than rule 10 allows if it's read strictly. A million rewards of B and then a million of B + 1 should give B + 0.5. They give B + 0.4965 for B = 1e9, and just B for 1e12. Also, the rewards 0, 0, 1 rank behind 1, 0, 0 by a last digit, and NOTES.md warns of such ties only with a window.

### What I tried that held
- README.md's first two examples, from a new project by `stet add`, and the demo and test/cost.stet.
- 375,000 random calls on 1,500 agents, with every report compared to a separate model that uses exact fractions. They had up to 300 options, windows and stale ages from 1 to 2^56, calls out of order, and requests in every phase. Rewards were tied, huge, tiny, negative zero or not finite. Means were off by at most 5 units in the last place of the largest remembered reward.
- Groups of 30 to 100 at the edges of the advised settings, with and without forgetting, and groups asked for random options. All stayed settled.
- One agent on a million options: 5.1 million rounds took 2.5 s, or 12 s with a window and a stale age.

## 2027-01-09, second review, at 1832e94
Two more bugs, neither of which needs a request. Both appear in a large group when one option is better than the rest, and the rest are exactly tied, as with one fast queue among many equal ones. The code hasn't changed since the review above, so its two bugs are still open.

In both, one option always pays 2, and every other always pays 1. The agents start together, explore for 200 rounds for each option, and play 20,000 more. The figures are for the next 100,000 rounds, in 10 runs with their own seeds. Settings that aren't named have their defaults. Two separately written callers agreed on both bugs.

### Bugs
**3. With the default settings, a group on tied options never comes to rest.**
- Input: 100 agents on 100 options. Nobody joins or leaves.
- Right answer: each keeps an option of its own, by rule 7. README.md says that options too close to tell apart are shared out, and that with the defaults a group is unsettled "now and then" at 1,000 agents. If the tied options pay 1.001, 1.002 and so on instead, at most 0.2 rounds in 100 are unsettled.
- What it did: 90 to 92 rounds in 100 were unsettled, in every run. Holders gave up an option about 1,100 times a run. Nobody held the best option in 57 to 60 rounds of 100, and it paid someone in only 30.
- Other sizes: unsettled rounds in 100 were 0.2 for 30 agents on 30 options, 7 for 50 on 50, 49 for 100 on 200, and 100 for 200 on 200. With two best options, 100 agents on 100 had 24. With `check_interval: 50` and `collision_limit: 5`, 30 on 30 had 57, where README.md says under 1.

**4. With a longer confirmation, nobody takes the best option, and an agent can be left with none.**
- Input: 50 agents on 50 options, with `confirm_rounds: 20`, which rule 7 allows.
- Right answer: all 50 settle, one of them on the best option. With the ties broken as above, they were settled in every round of every run.
- What it did: in all 10 runs, the best option had no holder and the group was unsettled in every one of the 100,000 rounds. The other caller saw that in 8 runs, and nearly that in the other two.
- Other sizes: 50 agents on 200 options all settled, but left the best option vacant throughout, in all 10 runs. It was vacant in 63 rounds of 100 for 30 on 30, and in 72 for 50 on 50 with `confirm_rounds: 10`.

Neither appeared with `trusted_rewards: 1_000_000`, or with the advised `stale_age` once that many rounds had passed. Bug 3 also went away with a little noise in the tied rewards.

### For the owner to decide
- **With a window alone, bad luck is for good, even with no outage.** Take one agent with `window: 100`, on two options. One always pays 1, and the other pays 10 with a chance of 0.2, so it's twice as good. In 100 runs of 100 the agent left the better one, typically after 29,000 rounds, and never tried it again in a million. If it pays 2 with a chance of 0.6, that took about 2,700 rounds. With no window or one of 1,000, every run ended on the better option. Adding `stale_age: 2000` made that 95 and 65 runs. README.md advises a larger window for noisy rewards, so I haven't called this a bug, but rule 7 reads as if 50 were enough.
- **A window alone can also stop a group from moving up.** Three agents were on six options that pay 1 to 6. Every option then paid half as much again, and later the best was vacated. With `window: 100`, nobody had taken it after 100,000 rounds, in 20 runs of 20. With no window, or with a stale age too, someone always had.
- **A source of its own isn't enough, if its low bits are poor.** Four agents on eight options each had their own seed for a plain 64-bit linear congruential generator. In 52 runs of 100 they weren't on different options 20,000 rounds after exploring, and the first always estimated 1 or 8 agents. With a random float scaled up to 64 bits, none of 100 runs settled. The comment on `choose` asks for uniform numbers, but README.md doesn't.
- **An agent stays on an option that an outsider often uses.** One that pays 1.1 but collides in 3 rounds of 10 was held in over 99 rounds of 100, though free ones paid 1. That follows from rule 1, but the agent earns nearly a quarter less than it could, and README.md doesn't mention it.
- **Rare, large rewards get overlooked.** With the advised exploring and no forgetting, an option that pays 100 with a chance of 0.02 lost to one that always pays 1 in 26 runs of 100, after a million rounds.

### What I tried that held
- Groups of 100 with distinct rewards, with four equal tiers of tied options, and with five best options. Full groups of 300 and 1,000 with distinct means were unsettled in 0.1 and 2 rounds of 100.
- Groups whose halves have different settings, `confirm_rounds` of up to 1,000, and groups of 100 and 200 that hardly explore.
- Replacing every agent twice over, one at a time, in groups of 3 to 30. They ended on the best options.
- Groups that forget, for 3 to 6 million rounds on options like those in README.md's table. Their scores didn't decay.
- README.md's figures that were only measured once: the "No change" column for 50 agents on 200 options, within 0.1, and a window's memory, at 40 to 44 bytes a reward.
- The estimate in large groups that start together. It was within 2% for 50 to 500 agents.
- `stet release` on a copy of the package, which passed. Development and optimized builds gave the same answers in three small trials.
