# Notes

## Open questions
The brief is silent on these. Each has the answer that the app gives today.

- **Are ballots secret?** No. The history says who got their choice, which would give them away, so a group sees its members' ballots from the start.
- **What is "getting your choice"?** The option that you voted for won, whoever's ballot was drawn. A round that you didn't vote in doesn't count for you or against you.
- **Who is the host?** Each group has its own. Whoever starts a group is its first host, and can make others hosts.
- **May a round be called off?** Yes, by a host, until it's drawn. It leaves nothing in the history.
- **Should the history show what a host threw out?** It doesn't. A host sees the ballots, and can call off a round or remove a voter just before drawing. A minority that's shut out that way still has a history that looks fair. Both could be recorded.
- **What stops someone from voting with two accounts?** Only that the group sees who is in it. Whoever joined by the link can use it again until a host replaces it, for a second account or to come back after leaving. Links could be for one use, or hosts could approve each newcomer.
- **What if a group's only host disappears, or their account is disabled?** Nobody else can draw or take over, so a group should have two hosts. A disabled account still counts as a host, so the other host is allowed to leave, and its ballot stays in the hat and can win. Disabling could take it out of its groups instead.
- **Does closing a group count as deleting its results?** No. They stay saved, but once a host has removed everyone and left, nobody can see them. Former members could be allowed to read the history.
- **Must names be easy to tell apart?** No. Two members can both be "Bo", and a new name shows on old results. Options can differ by only a doubled space or an invisible character, and the history then counts them apart. Such names could be refused.
- **How much may one account save?** It may start 100 groups and rounds a day, which is at worst about 3 MB. There's no limit in all, and anyone can create more accounts, so a determined person could still fill the server. Joining by invitation only (share/joining.stet) would keep strangers from that.

## Rules that always hold
### The draw
- Every ballot in the hat has the same chance of being drawn.
- An option without ballots never wins, and an empty hat can't be drawn from.
- A round is drawn exactly once, even if two hosts press together.
- A drawn result is never changed, deleted or redrawn, by anyone.
- Only a host draws, and the result keeps the ballots just as they were in the hat.

### Ballots
- A member has at most one ballot in a round, and it's for one of that round's options.
- Only members have ballots in the hat.
- Nobody casts or moves someone else's ballot, or takes it out while they're in the group, short of calling off the whole round.

### Options
- Nobody suggests an option in someone else's name, or rewrites someone else's. Only a host withdraws someone else's.

### Groups
- Only a host opens, rewords or calls off a round, renames the group, replaces its link, gives a role or removes someone.
- A group that has members always has a host.
- People only join a group themselves, by founding it or by giving its current invitation code.

### Room on the server
- Nobody starts more than 100 groups and rounds, taken together, in a day (UTC).

### Who may see and do what
| Who | Sees | Does |
|-|-|-|
| A visitor | The sign-in screen | Creates an account, or signs in |
| Anyone signed in | Their own groups, and the name and size of a group whose link they hold | Starts a group, or joins one by its link |
| A member | The group's members, options, ballots, odds, results and history | Suggests options, withdraws their own, casts, moves or takes back their ballot, and leaves |
| A host | The same, and the invitation link | The same, and runs the rounds and the group |
| The site's staff and admins | Each account's name and email address, and nothing of a group that they aren't in | Invite and disable accounts |

## Other rules that a user would notice
- A group has one round open at a time.
- Two options in a round can't have the same name, ignoring case and any spaces around it. The history matches options across rounds in the same way.
- A round has at most 30 options.
- A round counts toward the day's 100 of whoever opened it, even if it's called off. Someone who has reached that can still suggest, vote and draw.
- An option can't be renamed. It can be withdrawn by a host or by whoever suggested it, but only while it has no ballots.
- A new round can start with the last round's options, with or without the winner. Ballots are never carried over.
- A host needn't wait for everyone. If the number of ballots changes while they're confirming a draw or calling a round off, they're told, and can press again.
- Between rounds, a group sees its latest result, headed by its date. Those who were watching a round are told if it's called off.
- Someone who leaves or is removed loses their ballot in the open round and their view of the group. Their drawn rounds stay in its history.
- Removing someone replaces the invitation link, so that they can't come back by it.
- The last member may leave, which closes the group for good. They're always warned first, even if they became the last while confirming.
- The history lists everyone who has voted in a drawn round, under their current name. It calls them lucky or unlucky only if chance would do that well, or that badly, at most one time in twenty.
- Odds are shown as whole percentages, and as 0% or 100% only when that's exact.
- Past luck never changes the odds of a later round.
