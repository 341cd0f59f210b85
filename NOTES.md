# Notes

## Open questions
Each has the answer that the app gives today.

- **Should the history show someone who was kept from voting at all?** It doesn't. A host who removes them, or draws, before they've voted throws out no ballot, and so leaves no entry. Every removal could be recorded.
- **Should a thrown-out entry keep the names as they then stood?** It shows the voter and the host by their current names, as results do. So a host who takes another member's name can blur who did it. The entry could save the names too.

## Rules that always hold
### The draw
- Every ballot in the hat has the same chance of being drawn.
- An option without ballots never wins, and an empty hat can't be drawn from.
- A round is drawn exactly once, even if two hosts press together.
- A drawn result is never changed, deleted or redrawn, by anyone.
- Only a host draws, and the result keeps the ballots just as they were in the hat.

### Ballots
- A member has at most one ballot in a round, and it's for one of that round's options.
- Only members have ballots in the hat.
- Nobody casts or moves someone else's ballot, or takes it out while they're in the group, short of calling off the whole round.

### Thrown-out ballots
A ballot is thrown out when a host calls off its round, even if it's their own, or removes its voter while it's in the hat.
- No host throws out a person's ballot without the history showing that person and that round.
- The history shows no ballot as thrown out that wasn't. Moving your ballot, taking it back or leaving throws out nothing.
- A person has at most one thrown-out ballot for each round: the first.
- Nobody changes or deletes such an entry.

### Options
- Nobody suggests an option in someone else's name, or rewrites someone else's. Only a host withdraws someone else's.

### Groups
- Only a host opens, rewords or calls off a round, renames the group, replaces its link, gives a role or removes someone.
- A group that has members always has a host.
- No host, by leaving or stepping down, leaves members without a host who can sign in. They're told to make someone else a host first.
- Disabling an account is never refused because of a group. The person keeps their place, role and ballot, since the site's staff must not sway a draw.
- People only join a group themselves, by founding it or by giving its current invitation code.

### Room on the server
- Nobody starts more than 100 groups and rounds, taken together, in a day (UTC).

### Who may see and do what
| Who | Sees | Does |
|-|-|-|
| A visitor | The sign-in screen | Creates an account, or signs in |
| Anyone signed in | Their own groups, and the name and size of a group whose link they hold | Starts a group, or joins one by its link |
| A member | The group's members, and which are disabled, and its options, ballots, odds, results and history, with its thrown-out ballots | Suggests options, withdraws their own, casts, moves or takes back their ballot, and leaves |
| A host | The same, and the invitation link | The same, and runs the rounds and the group |
| The site's staff and admins | Each account's name and email address, and nothing of a group that they aren't in | Invite and disable accounts |

## Other rules that a user would notice
- Each group has its own hosts. Whoever starts it is the first, and can make others hosts.
- Nobody takes over from a sole host who disappears or is disabled. Members can still join and leave that group.
- A disabled person still counts as a member, so a host who is left with only such members has to remove them before leaving.
- An invitation link can be used any number of times until it's replaced, even for a second account or to come back after leaving.
- Members may share a name.
- A group has one round open at a time, and sees its members' ballots from the start.
- A suggested name is trimmed, and each run of white space inside it becomes one ordinary space. It's refused if the round has that name, in any case or spacing.
- Names that were saved with other spacing stay as they are, even when they're carried over.
- The history matches options across rounds by name, ignoring case and any spaces around it.
- A round has at most 30 options.
- A round counts toward the day's 100 of whoever opened it, even if it's called off. Someone who has reached that can still suggest, vote and draw.
- An option can't be renamed. It can be withdrawn by a host or by whoever suggested it, but only while it has no ballots.
- A new round can start with the last round's options, with or without the winner. Ballots are never carried over.
- A host needn't wait for everyone. If the number of ballots changes while they're confirming a draw or calling a round off, they're told, and can press again.
- Between rounds, a group sees its latest result, headed by its date. Those who were watching a round are told if it's called off.
- Someone who leaves or is removed loses their ballot in the open round, and sees nothing more of the group. Their drawn rounds stay in its history.
- A host who removes themselves, which the page doesn't offer, is treated as leaving.
- Removing someone replaces the invitation link, so that they can't come back by it.
- The last member may leave, which closes the group for good. They're always warned first, even if they became the last while confirming. Closing isn't deleting: its results stay saved, though nobody can see them.
- You got your choice if the option that you voted for won, whoever's ballot was drawn. A round that you didn't vote in doesn't count for you or against you.
- The history lists everyone who has voted in a drawn round or had a ballot thrown out, under their current name. It calls them lucky or unlucky only if chance would do that well, or that badly, at most one time in twenty.
- The history's "Thrown out" lists such ballots at once, newest first, even if nothing has been drawn. Each has the date, the question as it then stood, the voter, their choice, the host, and whether the round was called off or the voter removed.
- "By member" counts each person's thrown-out ballots. They add nothing to anyone's rounds, wins, expected wins or luck, nor to "By option". The chart leaves out people who have no drawn rounds.
- The confirmations for calling off a round and for removing someone say that the history will show any ballot thrown out.
- Odds are shown as whole percentages, and as 0% or 100% only when that's exact.
- Past luck never changes the odds of a later round.
