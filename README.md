# Every Vote a Chance

A picker for a group that keeps having to choose a game, a walk or a film. Members suggest options and each put one ballot in the hat, watching the odds change as the others vote. A host draws one ballot at random, and it decides, so a minority gets its way about as often as its numbers deserve. A host can instead give the round a deadline, at which the app draws by itself, and have it repeat every week, on a schedule that any host can change. The history sets how often each member got their choice beside how often the odds said they should have, and lists the ballots that hosts have thrown out by calling off a round or removing a voter.

    stet run --watch    # serves it at http://127.0.0.1:8081, and needs Node 22.15 or later
    stet test           # runs the tests
    stet prove          # proves the claims

It needs no settings to try. Create an account, with the code that `stet run` prints in place of an email. Then start a group, and send the others the link on its Members screen. NOTES.md has the rules, and who may do what.

Before your group relies on it:
- **One person can join with two accounts,** and so cast two ballots, since a link works until a host replaces it. Keep an eye on the Members screen.
- **A group should have two hosts.** If its only host disappears or is disabled, nobody can take over. A deadline or a repeat that they've set still runs.
- **A new schedule never brings a deadline forward.** If its next time is sooner, the open round keeps its deadline, and the schedule starts with the next round. So changing a schedule back doesn't move that round back. The form shows where the deadline will go before you save.
- **Deadlines go by the server's clock, and by the time zones built into it.** If a country changes its clock rules, rebuild with a newer Stet. A deadline that's already set keeps its instant.
- **Options can still look alike.** A name that differs only in case or white space is refused. Other look-alikes aren't caught, such as one with an invisible character or a letter from another alphabet.

The site's admins and staff look after accounts, and can't see into a group that they aren't in. Staff can invite and disable members. Admins also give those roles, and can demote or disable each other.

## What's proved
Three limits hold throughout. The proofs trust Stet's sign-in to say who is calling. Where they say that something is accepted or drawn, it still has to pass the checks under "What's checked at run time". And none rules out a panic. A failed check or a panic fails that one request. At a deadline it's logged and the draw is tried again, while the round stays shut.

**The draw** (src/ticket.stet, src/round.stet, src/draws.stet, src/deadlines.stet)
- A draw takes one random number, from as many as there are ballots, and each ballot is drawn by exactly one of them. An option wins on as many numbers as it has ballots, so one without ballots never wins.
- The result that's saved is the ballot that this number picked, whether a host or the deadline drew.
- Whether a host's draw is accepted never depends on which number came up. It's accepted if the hat has ballots, and as many as the host saw. If there's a deadline, it also has to be still to come, every member has to have voted, and the round mustn't repeat.
- A round that has ballots at its deadline is drawn when the app gets to it, whoever is disabled and whichever number came up. That the app gets to it on time is only tested.

That the numbers are equally likely rests on Stet's `Random.below`. The compiler lets only a host's draw and the deadline's draw get a number, and neither can choose it. Only ticket.stet can make a number and only round.stet a result, so a new function in either needs a reader's care.

**Every change that the server can make** (`State.rules`, which also checks each one as it's saved)
- A round has at most one result, which is never changed or deleted.
- Before a round's deadline, or if it has none, only a host draws it. From the deadline on, no host does. A result keeps the round just as it stood, and closes it.
- No round is drawn before its deadline if it repeats, or if a member has no ballot in it. A host can first stop the repeat or remove that member, which the history doesn't show.
- From its deadline on, a round can't be changed. It can only end, and if it has ballots, only by being drawn.
- Only a host sets or postpones a deadline, to a time that's in the future and within 31 days, or stops a repeat. Nobody brings a round's deadline forward or removes it.
- Only a host changes a repeat's schedule. That leaves the round's question, options and ballots as they were, and draws or opens no round. Whether winners rest, the one that's resting and the count of empty rounds stay too.
- A round only opens without a host as a repeating one reaches its deadline, in a group that has members. It has the same question, schedule and choice of whether winners rest. It has no ballots, and no options but that round's and the one that was resting.
- A group is only recorded as not having voted when its round has reached its deadline empty.
- A repeat that ends at a deadline, in a group that has members, is recorded as having ended. That's only ever recorded for a round that still repeated, and that the app had counted as the third empty one in a row.
- Only members cast ballots, and only their own. Nobody takes out someone else's, except a host who removes them or calls off the round. Someone who leaves takes theirs with them. Ballots are kept by voter, so nobody can have two.
- Once a round is open, nobody suggests an option in someone else's name or rewrites someone else's, and only a host withdraws someone else's.
- Apart from deadlines and repeats, only a host opens, rewords or calls off a round, changes the group's name or link, gives a role in it or removes someone else.
- A group that has members keeps a host. When a host leaves, steps down or is removed, any members who remain have a host who can sign in. Staff may still disable that host afterward.
- A ballot only leaves the hat unrecorded if its round is drawn, or if its voter takes it back or leaves. Otherwise there's a thrown-out entry for that voter and that round.
- An entry is only saved as a host calls off that ballot's round or removes its voter, and has the true time, question, choice, host and reason. It's never changed or deleted, and a person has at most one for each round. The history shows people by their current names, which they can change.
- People only join a group themselves, by founding it or by giving its current code.
- Nobody adds more than 100 groups and rounds in a day. A round that a repeat opens isn't counted.

These take the word of Stet's store that changes are saved whole, and one at a time. They're about this build's changes, and not about rows that another build saved.

**What's accepted** (src/ballots.stet, src/invitations.stet, src/rounds.stet, src/memberships.stet)
- A member's vote for an option of the open round is accepted, and puts that ballot in the hat. They can take it back for as long as the round is open. Both are refused from its deadline on.
- The current code lets anyone who is signed in join a group that still has a host.
- A host can call off a round if they confirmed the right number of ballots and any deadline is still to come, and not otherwise. Leaving closes a group only if the person confirmed that it would. That the page sends what they confirmed is only tested.
- An ordinary member can leave a group that has a host, even if every host is disabled, unless their ballot is in a hat that's waiting for its deadline's draw.

**Repeats** (src/deadlines.stet, src/repeats.stet)
- When a repeating round ends at its deadline, the next opens at once, unless the group has closed or the app has counted three empty rounds in a row. That a drawn round starts that count again is only tested.
- The next round is worked out with every option of the last, with its note and suggester, except the winner if winners rest. Its deadline is more than 23 hours and 59 minutes away, and NOTES.md explains the odd minute. It's only tested that this round is then saved unchanged, and that the winner which rests is the one that was drawn.
- A change of schedule alters nothing that's saved but the open round's schedule and deadline, so it counts toward nobody's 100. The deadline is then no earlier than it was, and still to come. That a host's change is accepted, and that the deadline is the schedule's next time, is only tested.
- Saving the schedule that a repeat already has changes nothing.
- Any other schedule is only saved if the round then has the very deadline that the request says the host was shown.
- A schedule is only changed, or a deadline postponed, if it's still the one that the request says the host saw. That the forms send what they showed, and stop a first press after another host's change, is only tested.

**What the page is sent** (src/tally.stet, src/rounds.stet, src/draws.stet, src/history.stet, src/standings.stet)
- A round, open or drawn, comes with all of its options, and each has just the voters whose ballots are for it. It has its true deadline, and says whether it repeats, and on what weekday, at what time and in which zone. A result comes with the ballot and the winner that were saved, and names a host just if one drew it.
- The notice that nobody voted says that it ended a repeat just if that was recorded.
- The history has every round that the group has drawn. Each member has one entry for each round that they voted in, and each option for each round that offered it, with its true share of the ballots and whether it won. Their totals of rounds and wins count all of those.
- The history has each of the group's thrown-out entries as it was saved, and no others. Everyone who has any is listed with the true count, and their rounds and wins come from the drawn rounds alone.

That the page shows these as they were sent, and with the right people's names, is only tested. The proofs take Stet's word for when two options' names are the same.

**What's kept private** (src/privacy.stet, src/access.stet, src/main.stet)
- A group's name, code, options, ballots, deadline, repeat, results and thrown-out entries are private rows. Outside the rules, they can only be opened by a function that refuses anyone but a member, by one that needs the invitation code, or by the deadline's draw, which no request can call.
- Someone who isn't in a group gets the same answer to each query about it, whatever is saved and whether or not the group exists. So does someone who previews an invitation with a wrong code.
- A member who asks for the code gets it only if they're a host.
- A new group's code, and each one that replaces it, is one of Stet's unguessable ids. That it isn't also an id that members see is only tested.

Who is in a group isn't a private row, and nor is the index that finds deadlines as they come, so only tests would notice a new query that gave those away. The proof about outsiders covers the queries that privacy.stet lists. It says nothing of requests that change something, or of how long a reply takes. For the query that marks disabled members, it covers only the function that works out the reply.

## What's checked at run time
A change that breaks one of these is refused, but it isn't proved that no route could try.
- Removing someone replaces the invitation code.
- A round has at most 30 options, and no two with the same name, ignoring case.
- Each ballot is for one of its round's options, and each text fits its limit.
- Only staff set someone else's name.
- A repeat's next round has a new id.

## What's only tested
- That the other valid requests are accepted, and what each refusal says. src/model.tests plays random steps by seven people and an admin on the server and on a plain model.
- Two hosts pressing together or changing a schedule together, late votes, lost replies, crashes and restarts, and that draws through the server come out about even, from hats of three and of seven.
- That the schedule form shows the deadline that Save would give, and that both forms which move a deadline save just what they show.
- That a round is drawn as its deadline comes, or as the server starts, even after a crash or a full disk, and that those draws come out about even.
- Which instant a date, a time and a zone stand for, which week's deadline comes next, and when a resting winner returns.
- That mutations and the list of one's own groups tell outsiders, former members and admins nothing of a group.
- That a suggested name is saved with single spaces, and is refused if the round has it with any other spacing.
- The order of the history and of its thrown-out entries, and which result is the latest, whose options a new round may take.
- The expected wins, their rounding, and who is called lucky or unlucky. They're compared with a model that counts every outcome, including those at exactly one in twenty and sums that end in exactly half a tenth. Shuffled histories have to give the same figures.
- Accounts, which members are marked as disabled, the names beside the ballots, and what the page shows. Only its rounding of odds to a percentage is proved.

## Where things are
- src/round.stet is a round and its draw. src/state.stet has the tables and names the rules, which are in group_rules.stet, round_rules.stet, deadline_rules.stet, thrown_out_rules.stet and allowance_rules.stet. src/access.stet says who may see and do what. Most other files in src/ export what the page calls.
- src/deadlines.stet moves a deadline or a schedule, previews where a schedule would put the deadline, and due_rounds.stet ends a round at its deadline. repeats.stet works out the round that follows, and schedule.stet the times.
- share/fairness.stet works out the expected wins, and the range of ordinary luck.
- site/ is the page, which starts in site/src/app.stet.
- Run `stet accept` after changing a saved type.

The page uses Stet's look, icons, avatars, data tables, dialogs, menus, tabs, toasts, searchable select and relative times. Stet has no charts, so the hat, the gauges and the chart are SVG of our own. Dates and times are typed in the browser's own fields.

## Putting it online
Stet's pages are experimental.

For a hosting service, run `stet release --verify --target x86_64-linux-gnu` and then `stet deploy docker`, which adds a Dockerfile and out/backup. Ship everything in out/, and give it these settings. `stet doc DEPLOY BACKUPS` has the rest.
- HOST=0.0.0.0 serves other machines, and PORT is 8080 by default. HOSTS lists the names that people call it by, separated by commas, such as notes.example.com or a router's nas.lan or nas.fritz.box. The server refuses any other, apart from an address or a local name such as localhost.
- STET_BEHIND_PROXY=https says that a proxy in front of it handles TLS. With no proxy, as on a local network, set it to `none`. Passwords and cookies then travel unencrypted.
- DATA is the folder that it saves in, which has to be on a disk that lasts. After the first start, set DATA_THERE=1, so that it won't start empty if that disk is missing. Back it up with `out/backup --from FOLDER --to NEW_FOLDER`, and never with cp.
- ADMIN_EMAIL and ADMIN_PASSWORD add an admin. Use an address that's yours, since its mail can reset the password. If no admin can sign in, a new address adds another.
- SMTP is the mail relay's HOST:PORT, and SMTP_LOGIN is user:password@HOST if it needs a login. MAIL_FROM is the sender's address, and SITE_URL is where a mail's links lead. Without these a built server starts, but nobody can join. To try one on your own machine, SMTP=log prints the mail instead.
