# Every Vote a Chance

This is a web app for a group that keeps having to choose a game, a walk or a film. Members suggest options and each put one ballot in the hat. One ballot is drawn at random, and it decides, so a minority gets its way about as often as its numbers deserve.

Whoever starts a group is its first host, and can make others hosts. A host opens a round and draws it, or gives it a deadline at which the app draws by itself. Such a round can repeat every week. The history compares how often each member got their choice with how often the odds said they should have.

## Try it
You need Stet, and Node 22.15 or later. Start the server in this folder, and wait until it prints `Open http://127.0.0.1:8081`.

    stet run --watch

1. Open that address, and press **Create an account**. Enter `ann@example.com`, `Ann` and `a-password`, and press **Join**. The server prints a code in place of sending an email. Enter it, and press **Join** again.
2. Name a group `Friday Games`, and press **Start a group**. Go to **Members**, and copy the invitation link.
3. Open the link in a private window, and create an account for `bo@example.com`, named `Bo`, in the same way. Press **Join the group**.
4. As Ann, go to **The hat**, ask `What shall we play?` and press **Open the round**.
5. As Ann, suggest `Catan` and vote for it. As Bo, suggest `Azul` and vote for it. Each option now shows 50%.
6. As Ann, press **Draw a ballot** and then **Draw**. Both windows show the hat being shaken, and then the winner.
7. Go to **History**. The odds said 0.5 wins for each of you, so the winner's luck is +0.5 and the other's is −0.5.

Ctrl+C stops the server, and what you did is kept in data/. NOTES.md has the rules, and who may do what.

## Before your group relies on it
- **You have to trust your hosts.** The history records the ballots that they throw out by calling off a round or removing a voter. It doesn't record a host who shuts out someone who hasn't voted, withdraws an option, rewords a question that has ballots, or takes another's name. A host can also bury a result under a new round, remove the founder, or keep a working link after stepping down.
- **You have to trust the site's staff.** They can't see into a group that they aren't in, but they can disable a member until a deadline has passed. Admins choose the staff, and can demote or disable each other.
- **A group should have two hosts.** If its only host disappears or is disabled, nobody can take over. Their deadlines still run, and nobody can stop their repeat.
- **One person can join with two accounts,** and so cast two ballots, since a link works for anyone until a host replaces it.
- **Options can look alike.** A name that differs only in case or white space is refused, but one with an invisible character or a letter from another alphabet isn't.
- **Deadlines go by the server's clock, and never come forward.** So changing a schedule back doesn't move its round back, and a clock that was once far ahead stalls a repeat.
- **Time zones are built into the server.** A browser's can differ from those, and then show another hour. If a country changes its clock rules, rebuild with a newer Stet. A deadline that's already set keeps its instant.

## What's proved
`stet prove` proves these for every input.

- **The draw is fair.** It takes one random number, and each ballot is picked by exactly one of the numbers that could come up. The result that's saved is that ballot, so an option without ballots never wins. Whether a draw goes through never depends on the number.
- **A result stands.** A round has at most one, which keeps the hat as it was and is never changed or deleted.
- **Your ballot is yours.** Only a member casts one, and only their own. If a host throws it out, a true record of that is saved for good, once for each person and round. Nobody else can take it out, or rewrite your option in an open round.
- **Only hosts run a group.** Apart from the deadlines and repeats that they set, only they open, reword, draw or call off a round. Only they give roles or remove others. A group that has members keeps a host, and anyone but its founder needs its current code to join.
- **A deadline holds.** Only a host postpones one, and nobody brings it forward. A round is only drawn early if every member has voted and it doesn't repeat. From its deadline on, a round can't change, and it's drawn when the app gets to it if it has ballots.
- **A repeat carries on.** When its round ends at the deadline, the next opens with the same question and no ballots, unless the group has closed or the app has counted three empty rounds in a row. Only a host changes its schedule, which keeps the options and ballots, and only moves the deadline to where the request says that they were shown.
- **Votes are accepted and counted.** Before any deadline, a member's vote for an option of the open round is accepted. The server sends each option's true voters, and a history with every drawn round and each member's true odds and wins.
- **Outsiders can't look in.** Each query that src/privacy.stet lists works out the same answer for someone outside a group, whatever is saved and whether or not the group exists. How long that takes isn't covered. A member who asks for the invitation code only gets it if they're a host.
- **Nobody adds more than 100 groups and rounds in a day,** apart from those that a repeat opens.

The proofs trust Stet's random numbers, its sign-in and its store. They cover this build's changes, and not data that another build saved. They don't rule out a panic, or a change failing one of the checks below. Either fails that one request, and at a deadline the draw is tried again.

## What's checked on every change
The server refuses a change that breaks one of these, but it isn't proved that none could try.
- Removing someone replaces the invitation code.
- A round has at most 30 options, with different names. Each ballot is for one of them, and each text fits its limit.
- Only staff set someone else's name.
- A repeat's next round has a new id.

## What's only tested
`stet test` runs the real page against the real server, on a simulated clock, network and disk. It also plays random steps on both the server and a plain model of the rules. These are tested, and not proved:
- The page shows what the server sent, with the right names, and its forms send what they showed. Only its rounding of odds to a percentage is proved.
- Other valid requests are accepted, and each refusal says why. That includes races between members, lost replies and crashes.
- A round is drawn on time, or as the server starts, and draws come out about even.
- A date, a time and a zone give the right instant, and a schedule gives the right next deadline.
- A repeat's next round is saved with the right options, its winners rest and return, and a draw restarts its count of empty rounds.
- The latest result is the newest, the history is in order, and its expected wins and verdicts of lucky or unlucky are right.
- Accounts work, an invitation code can't be worked out from an id, and neither the list of your groups nor a request that changes something tells an outsider about a group.

## Where things are
- src/ is the server. round.stet is a round and its draw, and access.stet says who may see and do what. state.stet has the tables and names the rules, which are in the files that end in _rules.stet.
- deadlines.stet has the requests about a deadline, and due_rounds.stet ends a round when that comes. repeats.stet works out the next round, and schedule.stet the times.
- share/fairness.stet works out the expected wins and the luck.
- site/ is the page, which starts in site/src/app.stet. It uses Stet's own look, tables and widgets. Stet has no charts, so the hat, the gauges and the chart are our own SVG. Dates and times are typed in the browser's own fields.
- AGENTS.md says how to make and test a change.

## Putting it online
Stet's pages are experimental.

For a hosting service, run `stet release --verify --target x86_64-linux-gnu` and then `stet deploy docker`, which adds a Dockerfile and out/backup. Ship everything in out/, and give it these settings. `stet doc DEPLOY BACKUPS` has the rest.
- HOST=0.0.0.0 serves other machines, and PORT is 8080 by default. HOSTS lists the names that people call it by, separated by commas, such as notes.example.com or a router's nas.lan or nas.fritz.box. The server refuses any other, apart from an address or a local name such as localhost.
- STET_BEHIND_PROXY=https says that a proxy in front of it handles TLS. With no proxy, as on a local network, set it to `none`. Passwords and cookies then travel unencrypted.
- DATA is the folder that it saves in, which has to be on a disk that lasts. After the first start, set DATA_THERE=1, so that it won't start empty if that disk is missing. Back it up with `out/backup --from FOLDER --to NEW_FOLDER`, and never with cp.
- ADMIN_EMAIL and ADMIN_PASSWORD add an admin. Use an address that's yours, since its mail can reset the password. If no admin can sign in, a new address adds another.
- SMTP is the mail relay's HOST:PORT, and SMTP_LOGIN is user:password@HOST if it needs a login. MAIL_FROM is the sender's address, and SITE_URL is where a mail's links lead. Without these a built server starts, but nobody can join. To try one on your own machine, SMTP=log prints the mail instead.
