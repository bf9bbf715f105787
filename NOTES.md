# Notes

## Rules that must always hold
1. An option's reports come from its own rewards, and from nothing else. Each reward counts once, for the option that earned it, and a collision changes no count, mean or remembered reward. An option that has paid remembers at least one reward, and never more than the window or its reward count. Its mean is none until it has paid. It's then the plain mean of the remembered rewards apart from rounding, is finite, and lies between the least and the greatest of them. A forgotten reward leaves no trace, however large it was. At most a window of rewards is stored, and none without one, so a huge window costs nothing until rewards fill it. A million rounds with a window of 1,000 take seconds at most.
2. The estimated number of agents is a whole number between one and the number of options.
3. A settled agent gives up its option over collisions only after the set number in a row. It does give it up then, so two agents can't be stuck on one option.
4. An agent only ever chooses an option that exists.
5. An agent only takes an option that it has just found free, and only trades its own for one that looks better.
6. A report or a request that's refused changes nothing, so an earlier request still stands.
7. Within the ranges and limits that README.md gives, agents end up on different options, and move up when a better one is vacated. A large group comes to rest and takes its best option even when all of its agents want that one, or are all asked for it. This depends on their random numbers, so it's likely and not certain.
8. An agent makes progress. Exploring ends on time, a seeker takes an option once it's confirmed free, a check that's due or requested comes within the longest wait that README.md gives, and a better option that a check confirms free is taken.
9. The ranking has each option exactly once, in order.
10. One request leads to one check at most, and only of the option that it named. Asking again never puts a check off.
11. However often it's asked, an agent is back on the option that it holds between any two checks, unless the first one moved it.
12. An agent with the default `confirm_rounds` and `check_interval`, which estimates ten agents or fewer, delays no check for the sake of a crowd.

## Other rules
- Every accepted outcome ends a round, and so ages every option that it doesn't pay. Even the held option can go stale.
- With a window, the order in which rewards are added up varies. So two options that remember the same rewards can differ in the last digits of their means, unless the rewards are all equal or add up exactly, as small whole numbers do.
- A search starts among as many of the best options as the estimated number of agents. It takes in the next best after every four collisions for each estimated agent, so an estimate that's too low only costs time.
- A seeker leaves an option at its first collision there, unless that option has paid it three rounds in a row. It then has a *foothold*, and stays until it settles or collides three times in a row. Any collision starts the confirmation over. This only arises if `confirm_rounds` is above 3.
- An agent that gives up its option searches again with all that it has learned.
- A delay is drawn evenly from 1 to its limit, with the random number of the first new choice at which its check is due. It counts rounds on the held option, including collisions and the round back from a check. For a requested check, the limit is the longest delay. For an agent's own, it's that divided by the number of options that deserve a check, less `check_interval`. There's no delay if that leaves nothing, or if no option deserves a check.
- The delay of an agent's own check goes on through any request, and isn't drawn again after a requested check. Moving or giving up the held option drops it.
- When that delay is over, the agent picks at random among the options that deserve a check then. If there's none, it stays where it is, and starts a new wait.
- A check's own rewards count towards the mean that decides whether it goes on. A collision during a check doesn't count towards `collision_limit`.
- An agent can't sit out a round. So with more agents than options, the extra ones keep looking, and keep colliding with the others.
