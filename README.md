# Every Vote a Chance

A picker for a group that keeps having to choose a game, a walk or a film. Members suggest options and each put one ballot in the hat, watching the odds change as the others vote. A host draws one ballot at random, and it decides, so a minority gets its way about as often as its numbers deserve. The history sets how often each member got their choice beside how often the odds said they should have.

    stet run --watch    # serves it at http://127.0.0.1:8081, and needs Node 22.15 or later
    stet test           # runs the tests
    stet prove          # proves the claims

It needs no settings to try. Create an account, with the code that `stet run` prints in place of an email. Then start a group, and send the others the link on its Members screen. NOTES.md has the rules, and who may do what.

The site's admins and staff look after accounts, and can't see into a group that they aren't in. Staff can invite and disable members. Admins also give those roles, and can demote or disable each other.

## What's proved
About the draw, in src/round.stet and src/draws.stet:
- A draw takes one random number, from as many as there are ballots, and each ballot is drawn by exactly one of them. That those numbers are equally likely rests on Stet's `Random.below`.
- An option wins on as many numbers as it has ballots, so one without ballots never wins.

About every change that the server can make, in `State.rules`, which also checks each one as it's saved:
- A round has at most one result, which is never changed or deleted.
- Only a host draws. The result holds the round just as it stood, and closes it.
- Only members cast ballots, and only their own. While a round is open, nobody takes out another member's. Someone who leaves takes theirs with them.
- Only a host opens, rewords or calls off a round, changes the group's name or link, gives a role in it or removes someone else. A group that has members keeps a host.

These take the word of Stet's store that changes are saved whole, and one at a time. Ballots are kept by voter, so nobody can have two in a round.

A group's name, options, ballots and results are private rows. Outside the rules, they can only be opened by a function that's proved to refuse anyone but a member, or by one that gives just the name and is proved to need the invitation code.

## What's only tested
- That a valid vote or draw is accepted and saved, and what each refusal says.
- Two hosts pressing together, late votes, lost replies, crashes and restarts, and that 300 draws through the server come out about even.
- That outsiders, former members and admins learn nothing of a group from any call, that only hosts see its link, and that joining takes the current one.
- The rules about suggesting, withdrawing and carrying over options.
- The history's figures, and what the page shows.

## Where things are
- src/round.stet is a round and its draw. src/state.stet has the tables and names the rules, which are in group_rules.stet and round_rules.stet. src/access.stet says who may see and do what. Most other files in src/ export what the page calls.
- share/fairness.stet works out the expected wins, and the range of ordinary luck.
- site/ is the page, which starts in site/src/app.stet.
- Run `stet accept` after changing a saved type.

The page uses Stet's look, icons, avatars, data tables, dialogs, menus, tabs, toasts and relative times. Stet has no charts, so the hat, the gauges and the chart are SVG of our own.

## Putting it online
Stet's pages are experimental.

For a hosting service, run `stet release --verify --target x86_64-linux-gnu` and then `stet deploy docker`, which adds a Dockerfile and out/backup. Ship everything in out/, and give it these settings. `stet doc DEPLOY BACKUPS` has the rest.
- HOST=0.0.0.0 serves other machines, and PORT is 8080 by default. HOSTS lists the names that people call it by, separated by commas, such as notes.example.com or a router's nas.lan or nas.fritz.box. The server refuses any other, apart from an address or a local name such as localhost.
- STET_BEHIND_PROXY=https says that a proxy in front of it handles TLS. With no proxy, as on a local network, set it to `none`. Passwords and cookies then travel unencrypted.
- DATA is the folder that it saves in, which has to be on a disk that lasts. After the first start, set DATA_THERE=1, so that it won't start empty if that disk is missing. Back it up with `out/backup --from FOLDER --to NEW_FOLDER`, and never with cp.
- ADMIN_EMAIL and ADMIN_PASSWORD add an admin. Use an address that's yours, since its mail can reset the password. If no admin can sign in, a new address adds another.
- SMTP is the mail relay's HOST:PORT, and SMTP_LOGIN is user:password@HOST if it needs a login. MAIL_FROM is the sender's address, and SITE_URL is where a mail's links lead. Without these a built server starts, but nobody can join. To try one on your own machine, SMTP=log prints the mail instead.
