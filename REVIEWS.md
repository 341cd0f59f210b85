# Reviews

## 2027-01-08, of 8e638f4
One small bug, in the page. I saw no wrong draw, lost data, leak or panic.

### Bug: a host isn't told that another host has changed the schedule
- **Input.** Ann and Bo are hosts of a round that repeats on Friday at 18:00 in America/New_York. On Monday 1 March 2027 Ann opens "Change the schedule". Before she has touched it, Bo changes the schedule to Saturday at 18:00 in Europe/Berlin. Three seconds later Ann picks Sunday, and presses Save.
- **The right answer.** She's told, and can press again. NOTES.md promises that "if another host has changed the schedule since the form was opened". It matters because a deadline that has moved can't be moved back.
- **What it did.** Her form's fields took Bo's values with no notice, and her first press saved Sunday at 18:00 in Europe/Berlin, a zone that she never chose. If she edits the form before Bo's change, she is told.

### For the owner to decide
I saw each of these. They follow the rules as they're written, but could hurt someone.

**Schedules**
- **Moving the time earlier can cost a week.** At 17:50 on the Friday, changing 18:00 to 17:00 puts that evening's draw off until 12 March. Changing it back doesn't undo that, and the form doesn't show the new deadline before Save.
- **Save moves the deadline even if nothing was changed.** On Monday, Friday becomes Wednesday, so the round keeps its Friday. If a host opens the form on Thursday and just presses Save, that round moves to Wednesday 10 March.
- **The ticket's own move can give two draws in one weekend.** If Friday becomes Sunday on Saturday 6 March, the deadlines are Friday 12 and Sunday 14 March. This is NOTES.md's open question.
- **The form for postponing follows another host silently too.** Ann typed a new date beside 18:00, Bo postponed to 09:00, and she saved her date with his time.
- **Someone whose browser is in German or Japanese reads "12:00 AM",** as in the US. Is that "their usual way"?

**What a host can do unseen**
- **Shut out someone who hasn't voted yet, despite a deadline.** Ann removes Bo, so everyone has voted, and she draws at once. The history has no entry.
- **Pin thrown-out ballots on someone else.** Ann calls off a round and renames herself Cy. Every entry then gives Cy as the host.
- **Change what the ballots mean.** After three votes, "What shall we play?" became "Which game shall we ban?". The result has only the new question.

**Repeats and rounds**
- **Stopping a repeat loses the resting winner.** "All of last round's options" then comes without it.
- **Any member can undo a winner's rest,** by suggesting it afresh. Azul won two weeks running.
- **A repeat ends without saying so.** After the third empty round, the screen says only that nobody voted.
- **If the only host is disabled, nobody can stop the repeat,** and it goes on drawing.
- **A member can miss that their ballot was thrown out.** If a host calls off a round and opens another while their tab is hidden, they come back to an empty hat with no notice.
- **Options can look the same, or blank.** "Catan" with a zero-width space is accepted beside "Catan", and so is a name that's only U+200E.
- **A group's card says "No rounds yet."** after its only round was called off or ended empty.

### What I tried
- **The built server,** on data from the build before deadlines: 120 members, 300 rounds and 30 of the longest options. The history was unchanged, and opened in Chromium in under a second. Of twelve draws sent together, one succeeded. With 24 people voting through a real deadline and then a `kill -9`, the one result had just the accepted ballots. I also tried a repeated request, a caller who wasn't signed in, and a log cut short.
- **The page in Chromium:** the three deadline forms by keyboard, with half-typed times and zones, and the largest group at a phone's width.
- **Scenes:** dialogs left open across a deadline or another host's change, lost replies, reloading a filled form, a clock set back, odd zones, languages, names and ballot counts, and signing up with an invited address.
- **The proofs:** in a copy, I made the deadline's step save a repeat's next round with no options, and `stet prove` still passed. The real code keeps them, but README.md called that proved.

## 2027-01-08, a second review, of f4e990c
One very small bug, in the history's rounding. I saw no wrong draw, lost data, leak or panic. The code hasn't changed since the review above, so its bug is still open.

### Bug: two members with the same odds and wins are shown different luck
- **Input.** A group of six draws four rounds, of 4, 3, 6 and 4 ballots. Ann votes in the first three and Bo in the last three, each alone for their option. So each has had 1 in 3, 1 in 4 and 1 in 6, in a different order. Each won once.
- **The right answer.** The same figures for both, since the odds said exactly 0.75 for each. The app shows 0.25 as 0.3, so that's 0.8, with luck of +0.2.
- **What it did.** "By member" gave Bo 0.8 and +0.2, but Ann 0.7 and +0.3. In another history, an option's 5.75 was shown as 5.7. I saw no wrong "Lucky" or "Unlucky".

### For the owner to decide
I saw each of these. They could hurt someone, but an owner could fairly have wanted them.

- **A host who dislikes a result can bury it.** Catan was drawn. The host at once opened the same question, voted alone for Risk and drew. The group's screen and its card then showed only Risk. Catan stands, but only in the history.
- **A host can keep an option out unseen.** Cy suggested Horror, and a host withdrew it before anyone had voted for it. It left Cy's screen with no notice, and the history has no entry.
- **Staff can sway a draw after all.** A member who is also staff disabled someone who hadn't voted, won at the deadline with the only ballot, and enabled them again. Nothing in the group then showed it.
- **Any host can take the group.** A newly made host removed its founder, which also replaces the link.
- **A host who is made an ordinary member still holds a working link,** and can let people in with it until it's replaced.
- **A wrong clock can stall a repeat for a year.** The server started once with its clock a year ahead, and drew the open round. With the clock put right, the next deadline was still March 2028, and saving the schedule didn't bring it back.
- **The server and a browser can disagree about a zone.** With a deadline of 18:00 in America/Havana on 15 January, a host there read "Voting ends … at 5:00 PM" above "Repeats every Friday at 6:00 PM". The server's zones (2026f) have Havana at UTC−4 then, and Chromium 156 at UTC−5. README.md warns only of the server's being out of date.
- **If winners rest and there's just one option, the next round has none.** Nothing says that it's resting.
- **The last member can close a group with no warning, by removing themselves.** NOTES.md says that they're always warned, but the page doesn't offer this.

### What I tried
- **Many deadlines at once,** on the built server: 2,000 repeating groups due in the same minute, with a `kill -9` partway and a restart through a link to the data. Each had one result and the right next round within two seconds, and no result that I'd read had changed. The five ballots won from 378 to 424 times each. A second server on the same data waited, and `DATA_THERE=1` refused a missing folder.
- **The history in Chromium,** for 260 random rounds, against exact fractions: every member's and option's figures, and the tables' sorting, search and pages.
- **Accounts:** staff re-inviting or deleting an invited admin or a member, used links, links of disabled accounts, an old session after enabling, and another person's cookie under an open tab.
- **The page in Chromium:** all 418 of its zones, of which only Havana differed; names such as `__proto__` and `</script>`, with NUL or right-to-left text; double clicks; reopening a canceled form; and 80 watched draws. A host's name of 50 letters with no break makes a phone's screen scroll sideways.
- **Scenes:** votes that were late or offline, Back with a confirmation open, being removed while confirming, typing as a round is drawn, a tab hidden for weeks, and the hat emptied during a host's confirmation.
