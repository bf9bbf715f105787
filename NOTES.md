# Notes

## Open questions about the spec
- Should a small group's requested checks be spread out too? An agent with the default confirmation and interval that estimates ten agents or fewer has to start one at once. So if several are asked for the same option again and again, they can still unseat its holder or keep it empty. For now README.md tells the caller to ask each once, after a random delay.

## Rules that must always hold
1. A collision never counts as a reward observation, and each reward counts once, for the option that earned it. A collision never changes any mean, reward count or remembered reward.
2. The estimated number of agents is a whole number between one and the number of options.
3. A settled agent gives up its option over collisions only after the set number in a row. It does give it up then, so two agents can't be stuck on one option.
4. An agent only ever chooses an option that exists.
5. An agent only takes an option that it has just found free, and only trades its own for one that looks better.
6. A report or a request that's refused changes nothing, so an earlier request still stands.
7. Agents that are no more than the options end up on different ones, and move up when a better one is vacated. This depends on their random numbers, so it's likely and not certain. It needs `check_interval` of at least 50, `collision_limit` of at least 5, `confirm_rounds` from 3 to a fifth of `check_interval`, and `trusted_rewards` of at least 30. Moving up also needs rewards that tell the options apart. Any `window` has to be at least 50, and any `stale_age` at least 3 × `options` × `check_interval`, which with the defaults includes 100 with 2,000 on six options. Moving up needs requests to one agent to average no more than one in `check_interval` rounds. More frequent ones leave a large group on different options, by rule 15. With the defaults, so they do for a small one in over 9 rounds of 10, unless several agents keep being asked for the same option. Agents that forget still make a move on luck now and then. README.md says what happens beyond those limits.
8. An agent makes progress. Exploring ends on time, a seeker takes an option once it's confirmed free, a check that's due or requested comes within the longest wait that README.md gives, and a better option that a check confirms free is taken.
9. The ranking has each option exactly once, in order.
10. A mean is none exactly when its count is 0. Otherwise it's the plain mean of the option's remembered rewards apart from their own rounding, is finite, and lies between the least and the greatest of them. A forgotten reward leaves no trace, however large it was.
11. An option that has paid always remembers at least one reward, and never more than the window or its reward count.
12. An agent never stores more than a window of rewards for each option, and stores no list of them without a window. A huge window costs nothing until rewards fill it, and a million rounds with a window of 1,000 take seconds at most.
13. One request leads to one check at most, and only of the option that it named.
14. However often it's asked, an agent is back on the option that it holds between any two checks, unless the first one moved it.
15. With the advised settings, a large group comes to rest and takes its best option, even when all of its agents want the same one, or are all asked for it. Like rule 7, this is likely and not certain.
16. An agent with the default `confirm_rounds` and `check_interval`, which estimates ten agents or fewer, delays no check for the sake of a crowd.
17. Asking again never puts a check off.

## Other rules
- With a `window` of W, an option remembers at most its latest W rewards. The ranking, searches, checks and moves go by their mean. The reward count covers the agent's whole life.
- With a `stale_age` of S, an option that has paid is *stale* once S more rounds have ended since the round of its latest reward. Every accepted outcome ends a round. A stale option, even the held one, keeps its mean and remembered rewards until it next pays, and then remembers only that reward.
- With a window, the order in which rewards are added up varies. So two options that remember the same rewards can differ in the last digits of their means, unless the rewards are all equal or add up exactly, as small whole numbers do.
- Forgetting never takes an agent back to exploring, or changes its estimate of the agents.
- A search starts among as many of the best options as the estimated number of agents. It takes in the next best after every four collisions for each estimated agent, so an estimate that's too low only costs time.
- A seeker leaves an option at its first collision there, unless that option has paid it three rounds in a row. It then has a *foothold*, and stays until it settles or collides three times in a row. Any collision starts the confirmation over. This only arises if `confirm_rounds` is above 3.
- A request makes a check of the named option due at once, whether or not the option deserves one. Asking isn't a round, changes no report, and leaves a chosen option as it is. After any delay, the check is an ordinary one, and a new wait follows it.
- After a check that doesn't move it, an agent spends a round on its own option before it starts another. A request that's made meanwhile is accepted, and waits.
- A request stands until its check starts, a later one that's accepted replaces it, or the agent gives up its option. One that replaces another keeps what's left of its delay. While a request stands, the agent makes no check of its own.
- A request for an option that doesn't exist panics, in any phase. Any other is refused if the agent is exploring, seeking or checking, and otherwise if it names the held option.
- A delay is drawn evenly from 1 to its limit, with the random number of the first new choice at which its check is due, and counts rounds on the held option. For a requested check, the limit is the longest delay. For an agent's own, it's that divided by the number of options that deserve a check, less `check_interval`. There's no delay if that leaves nothing, or if no option deserves a check. The option of an agent's own check is picked when the delay is over.
- The delay of an agent's own check goes on through any request, and isn't drawn again after a requested check. Moving or giving up the held option drops it.
- A check that wasn't requested goes to one option, picked at random from those that look better than the held one, are stale, or remember fewer than `trusted_rewards` rewards. If the window is below that number, a full window is enough. If there's none, the agent stays where it is, and starts a new wait.
- A collision during a check ends the check, and doesn't count towards `collision_limit`. A check that falls due during a run of collisions waits for the next reward. So does a requested one, since leaving would break the run that rule 3 counts.
- A check goes on only while the option's mean, with the check's own rewards, is strictly higher than the held one's. After `confirm_rounds` such rounds, the agent moves.
- An agent that gives up its option searches again with all that it has learned, and doesn't explore again.
- Limit: more agents than options isn't supported. An agent can't sit out a round, so the extra ones keep looking, and keep colliding with the others.
- Limit: the estimated number of agents stays fixed after exploring, whoever arrives or leaves, and so does the longest delay.
- Limit: the default `collision_limit` stays 8, though latecomers who are exploring can then unseat a holder.
- Limit: settings outside the advised ranges are accepted, though the group may never come to rest.
