# Notes

## Open questions about the spec
- **What should happen when there are more agents than options?** The spec caps the estimate at the number of options, and gives an agent no way to sit out a round. So the extra agents keep looking, and keep colliding with the others. On six options, a seventh agent makes 30 choices in 100 collide, and with twelve agents hardly any settles. The alternative is to let `choose` return no option.
- **Should the estimated number of agents follow arrivals and departures?** The spec makes it once, from exploring, so it's fixed after that. Agents still settle if it's too low, but slowly in a large group that has grown, as README.md says. The alternatives are to count again, or to widen a search faster.
- **Should a holder put up with more collisions while latecomers explore?** It can't tell them from a rival who stays, so it gives up at `collision_limit`, as the spec says. When three agents on six options are joined by three more, one is unseated for a while in 9 runs of 10. A higher default would make that rarer, but would leave two agents on one option for longer.
- **Should settings that keep a group from resting be refused?** The spec names no limits, and what's safe depends on the size of the group: a lone agent does well with `collision_limit` 1. So they're accepted, and rule 7 says where it stops.
- **Should an agent ever look again at an option that it has judged worse?** It doesn't once that has paid `trusted_rewards` times, so one that was unlucky, or has improved, can stay vacant. Looking again would cost more collisions.
- **Should old rewards be forgotten?** A mean covers the agent's whole life. One that had held the best of six options for 100,000 rounds stayed for 25,000 more after it began to pay 0. A mean of recent rewards would react sooner, but would be noisier.

## Rules that must always hold
1. A collision never counts as a reward observation, and each reward counts once, for the option that earned it.
2. The estimated number of agents is a whole number between one and the number of options.
3. A settled agent gives up its option over collisions only after the set number in a row. It does give it up then, so two agents can't be stuck on one option.
4. An agent only ever chooses an option that exists.
5. An agent only takes an option that it has just found free, and only trades its own for one that looks better.
6. A report that's refused changes nothing.
7. Agents that are no more than the options end up on different ones, and move up when a better one is vacated. This depends on their random numbers, so it's likely and not certain. It needs `check_interval` of at least 50, `collision_limit` of at least 5, `confirm_rounds` from 3 to a fifth of `check_interval`, and `trusted_rewards` of at least 30. Moving up also needs rewards that tell the options apart. README.md says what happens beyond those limits.
8. An agent makes progress. Exploring ends on time, a seeker takes an option once it's confirmed free, a check comes when it's due, and a better option that a check confirms free is taken.
9. The ranking has each option exactly once, in order.
10. A mean is none exactly when its count is 0. Otherwise it's finite, and between the option's least and greatest rewards.

## Other rules
- A search starts among as many of the best options as the estimated number of agents. It takes in the next best after every four collisions for each estimated agent, so an estimate that's too low only costs time.
- A seeker leaves an option at its first collision there, unless that option has paid it three rounds in a row. It then has a *foothold*, and stays until it settles or collides three times in a row. Any collision starts the confirmation over. This only arises if `confirm_rounds` is above 3.
- A check goes to one option, picked at random from those that look better than the held one or have paid fewer than `trusted_rewards` times. If there's none, the agent stays where it is, and starts a new wait.
- A collision during a check ends the check, and doesn't count towards `collision_limit`. A check that falls due during a run of collisions waits for the next reward.
- A check goes on only while the option's mean, with the check's own rewards, is strictly higher than the held one's. After `confirm_rounds` such rounds, the agent moves.
- An agent that gives up its option searches again with all that it has learned, and doesn't explore again.
