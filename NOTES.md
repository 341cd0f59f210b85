# Notes

## Open questions
There are none.

## Rules that always hold
### The draw
- Every ballot in the hat has the same chance of being drawn.
- An option without ballots never wins, and an empty hat can't be drawn from.
- A round is drawn exactly once, even if two hosts press together.
- A drawn result is never changed, deleted or redrawn, by anyone.
- Only a host draws or opens a round, apart from the deadlines and repeats that a host has set.
- A result keeps the ballots just as they were in the hat.

### Deadlines
- A round that reaches its deadline with ballots is drawn exactly once, from the hat as it then stood, even if every host is disabled. If the server was down, that happens as it starts.
- From its deadline on, nothing changes a round or calls it off, and no host draws it.
- No round is drawn before its deadline unless every member, disabled or not, has a ballot in it, and it doesn't repeat.
- Only a host sets or postpones a deadline, to a time that's in the future and within 31 days. Nobody brings one forward or removes it.
- Only a host changes a repeat's schedule. That leaves the question, the options and every ballot as they were, and itself draws or opens no round.
- Saving the schedule that a repeat already has changes nothing.
- Changing a schedule never gives the open round a deadline that the host wasn't shown.
- A round only opens by itself as a repeating one reaches its deadline. It has that round's question, and no ballots.

### Ballots
- A member has at most one ballot in a round, and it's for one of that round's options.
- Only members have ballots in the hat.
- Nobody casts or moves someone else's ballot, or takes it out while they're in the group, short of calling off the whole round.

### Thrown-out ballots
A ballot is thrown out when a host calls off its round, even if it's their own, or removes its voter while it's in the hat.
- No host throws out a person's ballot without the history showing that person and that round.
- The history shows no ballot as thrown out that wasn't. Moving your ballot, taking it back or leaving throws out nothing.
- A person has at most one thrown-out ballot for each round: the first.
- Nobody changes or deletes such an entry.
- Only ballots are recorded. Removing someone, or drawing, before they've voted leaves no entry.

### Options
- Nobody suggests an option in someone else's name, or rewrites someone else's. Only a host withdraws someone else's.

### Groups
- Only a host rewords or calls off a round, stops its repeat, renames the group, replaces its link, gives a role or removes someone.
- A group that has members always has a host.
- No host, by leaving or stepping down, leaves members without a host who can sign in. They're told to make someone else a host first.
- Disabling an account is never refused because of a group. The person keeps their place, role and ballot, since the site's staff must not sway a draw.
- People only join a group themselves, by founding it or by giving its current invitation code.

### The history
- The same odds and wins give the same expected wins and luck, in whatever order they came.

### Room on the server
- Nobody starts more than 100 groups and rounds, taken together, in a day (UTC). A round that a repeat opens counts toward nobody's.

### Who may see and do what
| Who | Sees | Does |
|-|-|-|
| A visitor | The sign-in screen | Creates an account, or signs in |
| Anyone signed in | Their own groups, and the name and size of a group whose link they hold | Starts a group, or joins one by its link |
| A member | The group's members, and which are disabled, and its options, ballots, odds, deadline, repeat, results and history, with its thrown-out ballots | Suggests options, withdraws their own, casts, moves or takes back their ballot, and leaves |
| A host | The same, and the invitation link | The same, and runs the rounds and the group |
| The site's staff and admins | Each account's name and email address, and nothing of a group that they aren't in | Invite and disable accounts |

## Other rules that a user would notice
- Each group has its own hosts. Whoever starts it is the first, and can make others hosts.
- Nobody takes over from a sole host who disappears or is disabled. Members can still join and leave that group.
- A disabled person still counts as a member, so a host who is left with only such members has to remove them before leaving.
- An invitation link can be used any number of times until it's replaced, even for a second account or to come back after leaving.
- Members may share a name.
- A group has one round open at a time, and sees its members' ballots from the start.
- A suggested name is trimmed, and each run of white space inside it becomes one ordinary space. It's refused if the round has that name, in any case or spacing.
- Names that were saved with other spacing stay as they are, even when they're carried over.
- The history matches options across rounds by name, ignoring case and any spaces around it.
- A round has at most 30 options.
- A round counts toward the day's 100 of the host who opened it, even if it's called off. Someone who has reached that can still suggest, vote and draw.
- An option can't be renamed. It can be withdrawn by a host or by whoever suggested it, but only while it has no ballots.
- A new round can start with the last round's options, with or without the winner. Ballots are never carried over.
- A round that ended empty or was called off lends no options to one that a host opens. The host is offered the last drawn round's, which leave out a winner that was resting then.
- Without a deadline, a host needn't wait for everyone. If the number of ballots changes while they're confirming a draw or calling a round off, they're told, and can press again.
- Between rounds, a group sees its latest result, headed by its date. Those who were watching a round are told if it's called off.
- Someone who leaves or is removed loses their ballot in the open round, and sees nothing more of the group. Their drawn rounds stay in its history.
- A host who removes themselves, which the page doesn't offer, is treated as leaving.
- Removing someone replaces the invitation link, so that they can't come back by it.
- The last member may leave, which closes the group for good. They're always warned first, even if they became the last while confirming. Closing isn't deleting: its results stay saved, though nobody can see them.
- You got your choice if the option that you voted for won, whoever's ballot was drawn. A round that you didn't vote in doesn't count for you or against you.
- The history lists everyone who has voted in a drawn round or had a ballot thrown out, under their current name. It calls them lucky or unlucky only if chance would do that well, or that badly, at most one time in twenty.
- Wherever expected wins are written, for a member or an option, they're the exact sum of the odds, rounded to the nearest tenth, with a half going up. Luck is the wins less that figure.
- The history's "Thrown out" lists such ballots at once, newest first, even if nothing has been drawn. Each has the date, the question as it then stood, the voter, their choice, the host, and whether the round was called off or the voter removed.
- Those entries show the voter and the host by their current names, as results do.
- "By member" counts each person's thrown-out ballots. They add nothing to anyone's rounds, wins, expected wins or luck, nor to "By option". The chart leaves out people who have no drawn rounds.
- The confirmations for calling off a round and for removing someone say that the history will show any ballot thrown out.
- The chart has a legend of its own. On a phone, each person in "By member" takes three lines, and a name that doesn't fit is cut short.
- Odds are shown as whole percentages, and as 0% or 100% only when that's exact.
- Past luck never changes the odds of a later round.

### Deadlines
- A deadline is given as the round is opened, and can't be added later. It's a date, a time to the minute and a named time zone, which is the host's own by default.
- The 31 days are of 24 hours each, and count from when the deadline is set or postponed.
- A time that the clocks skip moves on by the length of the jump, and one that they repeat means the first.
- Members see the deadline in their own time, and how long is left.
- A result that no host drew says "Drawn at the deadline", and counts like any other. It's dated when it was drawn, which is later than the deadline if the server was down.
- Between the deadline and the draw, someone whose ballot is in the hat can't leave or be removed.
- An empty hat ends the round with no result or history. Until a later round is drawn, the group's screen says that nobody voted, with the date, except above a round that has no deadline.
- The latest result is shown above a round that has a deadline, with its date.
- Postponing has to give a later time, and may give it in any zone.
- If the deadline has moved since the postponing form was opened, the first press saves nothing and says so. The form gives the new deadline in words, and its fields stay as they were, for a second press to save.

### Repeats
- A host who gives a deadline may have the round repeat every week, and choose whether winners rest. Members see both, with the schedule's weekday, clock time and zone. That time is written in their usual way, but isn't converted to their own zone.
- When a repeating round is drawn or ends empty, the next opens at once, with the question as it last stood, the same options and no ballots. Those who are watching see the draw revealed first, at the top of the screen, for six seconds.
- Its deadline is the first that's at least 24 hours away and has the schedule's weekday and clock time, in the schedule's zone. The schedule is that of the first deadline, until a host changes it. Postponing moves only one round, and missed weeks make no rounds.
- Those 24 hours count from the deadline if the round ends within a minute of it, and otherwise from when it ends. So a draw that comes a moment late doesn't cost the group a week.
- Any host may change the schedule of a round that repeats, to a weekday, a time to the minute and a known time zone. The open round's deadline moves to the next such time, even if that's less than 24 hours away.
- If a new schedule's next time is sooner than the open round's deadline, that round keeps its deadline, and the schedule starts with the next round.
- As its fields change, the schedule form shows the deadline that the open round would have, in the host's own time, and whether it moves or stays. It shows none while a field is incomplete. That figure doesn't move on with the clock: if Save would give any other, or none is showing yet, nothing is saved, and the host is told, sees the new one and can press again.
- Saving the weekday, time and zone that the repeat already has just closes the form, whichever deadline it was showing.
- Changing the schedule leaves whether winners rest, the resting winner and the count of empty rounds as they were, and counts toward nobody's 100.
- If another host has changed the schedule since its form was opened, the first press saves nothing and says so, whether or not the form was touched. Fields that this host hasn't changed take the other's values, and a second press saves what the form then shows. A change that's undone before the page hears of it stops nothing.
- A resting winner sits out one round, even an empty one, though anyone may suggest it afresh. It then returns at the end of the list, with its note and suggester. That copy is dropped if its name has just won again, if the round has its name in any case or spacing, or if it would be a 31st option.
- A repeat ends after three empty rounds in a row, when its round is called off, or when the group closes. Calling off warns of that.
- When a third empty round ends a repeat, the notice that nobody voted also tells every member that the repeat has ended for that reason, and that a host can open a new round. That part is never shown above an open round, or for a repeat that a host had stopped or that an earlier build ended. If the next round is called off, the notice comes back whole.
- Any host may stop a repeat, which leaves the open round and its deadline. It can't be started again in that round. If the deadline moves while they're confirming, they're told, and can press again.
