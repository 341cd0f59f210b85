# Notes

## Open questions
There are none.

## Rules that always hold
### The draw
- Every ballot in the hat has the same chance, whatever anyone's past luck. So an option without ballots never wins, and an empty hat can't be drawn from.
- A round is drawn exactly once, even if two hosts press together. Its result keeps the ballots just as they were in the hat, and nobody changes, deletes or redraws it.
- Only a host draws or opens a round, apart from the deadlines and repeats that a host has set.

### Deadlines and repeats
- From its deadline on, nothing changes a round or calls it off, and no host draws it. If it has ballots, the app draws it, even if every host is disabled. If the server was down, that happens as it starts.
- No round is drawn before its deadline unless it doesn't repeat and every member, disabled or not, has a ballot in it.
- A deadline is only set or postponed to a time that's in the future and within 31 days of 24 hours. Nobody brings one forward, removes it or adds it to a round that's already open.
- A change of schedule alters only the schedule and the open round's deadline, and never to a deadline that the host wasn't shown. Saving the schedule that a repeat already has changes nothing.
- A round only opens by itself as a repeating one reaches its deadline. It has that round's question, and no ballots.

### Ballots and options
- Only members have ballots in the hat. Each has at most one, and it's for one of that round's options.
- Nobody casts or moves someone else's ballot, or takes it out while they're in the group, short of calling off the whole round.
- Nobody suggests an option in someone else's name, or rewrites someone else's. Only a host withdraws someone else's.

### The history
- A ballot is thrown out when a host calls off its round, even if it's their own, or removes its voter while it's in the hat. The history then shows that person and that round.
- Nothing else is shown as thrown out: not a ballot that was moved or taken back, nor someone who left, nor someone who hadn't voted.
- A person has at most one such entry for each round, which is the first, and nobody changes or deletes it.
- The same odds and wins give the same expected wins and luck, in whatever order they came.

### Groups
- People only join a group themselves, by founding it or by giving its current invitation code.
- A group that has members always has a host. No host, by leaving or stepping down, leaves members without a host who can sign in. They're told to make someone else a host first.
- Disabling an account is never refused because of a group. The person keeps their place, role and ballot.
- Nobody starts more than 100 groups and rounds, taken together, in a day (UTC). A round that a repeat opens counts toward nobody's.

### Who may see and do what
| Who | Sees | Does |
|-|-|-|
| A visitor | The sign-in screen | Creates an account, or signs in |
| Anyone signed in | Their own groups, and the name and size of a group whose link they hold | Starts a group, or joins one by its link |
| A member | The group's members, and which are disabled, and its options, ballots, odds, deadline, repeat, results and history, with its thrown-out ballots | Suggests options, withdraws their own, casts, moves or takes back their ballot, and leaves |
| A host | The same, and the invitation link | The same. Only a host opens, rewords, draws or calls off a round, sets or postpones its deadline, changes its schedule or stops its repeat, renames the group, replaces its link, gives a role or removes someone |
| The site's staff and admins | Each account's name and email address, and nothing of a group that they aren't in | Invite and disable accounts |

## Other rules that a user would notice
### Members
- Members may share a name. The history shows voters and hosts by their current names.
- Members can still join and leave a group whose hosts are all disabled.
- A disabled person still counts as a member, so a host who is left with only such members has to remove them before leaving.
- Someone who leaves or is removed loses their ballot in the open round, and sees nothing more of the group. Their drawn rounds stay in its history. Between a deadline and its draw, someone whose ballot is in the hat can't leave or be removed.
- Someone who leaves can come back by the same link. Removing someone replaces the link, so that they can't.
- The last member may leave, which closes the group for good. Its results stay saved, though nobody can see them. The page warns them first, even if they became the last while confirming.
- A host who removes themselves, which takes a direct request since the page doesn't offer it, is treated as leaving. If they're the last member, the group closes with no warning.

### Rounds and options
- A group has one round open at a time, and sees its members' ballots from the start.
- A round counts toward the day's 100 of the host who opened it, even if it's called off. Someone who has reached that can still suggest, vote, draw and change a schedule.
- A round has at most 30 options. A suggested name is trimmed, and each run of white space inside it becomes one ordinary space. It's refused if the round has that name, in any case or spacing.
- An option can't be renamed, and can only be withdrawn while it has no ballots.
- A host can start a round with the last drawn round's options, with or without its winner, but never with its ballots. A round that ended empty or was called off lends none, and a winner that was resting isn't among them.
- Without a deadline, a host needn't wait for everyone.
- A host is told, and can press again, if the number of ballots changes while they're confirming a draw or calling a round off, or if the deadline moves while they're confirming that a repeat should stop.
- The confirmations for calling off a round and for removing someone say that the history will show any ballot thrown out. Calling off also warns that it ends a repeat.
- Odds are shown as whole percentages, and as 0% or 100% only when that's exact.

### The group's screen
- The latest result is shown with its date, in full between rounds and in brief above a round that has a deadline. Below a round that has none, one line names the last winner.
- A result that no host drew says "Drawn at the deadline". It's dated when it was drawn, which is later than the deadline if the server was down.
- Those who are watching a round see the hat shaken for two seconds before its result. If it repeats, that reveal has the top of their screen for six seconds in all, before the next round.
- Those who were watching a round are told if it's called off, in place of any other notice, until another opens or they reload.
- A hat that's empty at its deadline ends the round with no result or history. Until a later round is drawn, the screen says that nobody voted, with the date, except above a round that has no deadline.
- If a third empty round ended a repeat, that notice also says so, and that a host can open a new round. That part is shown whenever no round is open, but not for a repeat that a host had stopped.
- Members see a deadline in their own zone, with how long is left. They see a schedule in its own zone, and whether winners rest.
- Times are written in English. A British browser gets 18:00, but a German or Japanese one gets US English, as in 6:00 PM.

### Deadlines
- A deadline is a date, a time to the minute and a named time zone, which is the host's own by default.
- A time that the clocks skip moves on by the length of the jump, and one that they repeat means the first.
- Postponing has to give a later time, and may give it in any zone. It moves only that round of a repeat.
- If another host has moved the deadline since the postponing form was opened, or changed the schedule since the schedule form was, the first press saves nothing and says so, even if the form is untouched. The form gives the new deadline or schedule in words, and a second press saves what its fields show. A change that's undone before the page hears of it stops nothing.
- After such a change, the postponing form's fields stay as they were, but the schedule form's untouched fields take the other host's values.

### Repeats
- A repeat's schedule is a weekday, a time to the minute and a known time zone. It's that of the first deadline, until a host changes it.
- When a repeating round is drawn or ends empty, the next opens at once, with the same options. Its deadline is the schedule's first time that's at least 24 hours away, so missed weeks make no rounds.
- Those 24 hours count from the deadline if the round ends within a minute of it, and otherwise from when it ends. So a draw that comes a moment late doesn't cost the group a week.
- A new schedule moves the open round's deadline to its next time, even if that's less than 24 hours away. If that's sooner than the deadline, the round keeps its deadline, and the schedule starts with the next round.
- While its fields are complete, the schedule form shows the deadline that the open round would have, in the host's own time, and whether it moves or stays. That figure doesn't move on with the clock. If a new schedule would give any other, or none is showing yet, nothing is saved, and the host is told, sees the new one and can press again.
- A host who opens a repeat chooses whether winners rest. A resting winner sits out one round, even an empty one, though anyone may suggest it afresh. It then returns at the end of the list, with its note and suggester. That copy is dropped if its name has just won again, if the round has its name in any case or spacing, or if it would be a 31st option.
- A repeat ends after three empty rounds in a row, when its round is called off, or when the group closes. A host can also stop it, which leaves the open round and its deadline, and it can't then be started again in that round.

### The history
- You got your choice if the option that you voted for won, whoever's ballot was drawn. A round that you didn't vote in doesn't count for you or against you.
- "By member" lists everyone who has voted in a drawn round or had a ballot thrown out. It calls them lucky or unlucky only if chance would do that well, or that badly, at most one time in twenty. The chart leaves out people who have no drawn rounds.
- "By option" matches options across rounds by name, ignoring case and any spaces around it.
- Expected wins are the exact sum of the odds, rounded to the nearest tenth, with a half going up. Luck is the wins less that figure.
- "Thrown out" lists such ballots at once, newest first, even if nothing has been drawn. Each has the date, the question as it then stood, the voter, their choice, the host, and whether the round was called off or the voter removed.
- "By member" counts each person's thrown-out ballots. They add nothing to any other figure.
- On a phone, each person in "By member" takes three lines, and a name that doesn't fit is cut short.
