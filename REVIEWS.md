# Reviews

## 2027-01-08, of 8e638f4
One small bug, in the page. I saw no wrong draw, lost data, leak or panic.

### Bug: a host isn't told that another host has changed the schedule
- **Input.** Ann and Bo are hosts of a round that repeats on Friday at 18:00 in America/New_York. On Monday 1 March 2027 Ann opens "Change the schedule". Before she has touched it, Bo changes the schedule to Saturday at 18:00 in Europe/Berlin. Three seconds later Ann picks Sunday, and presses Save.
- **The right answer.** She's told, and can press again. NOTES.md promises that "if another host has changed the schedule since the form was opened". It matters because a deadline that has moved can't be moved back.
- **What it did.** Her form's fields took Bo's values with no notice, and her first press saved Sunday at 18:00 in Europe/Berlin, a zone that she never chose. If she edits the form before Bo's change, she is told.

### For the owner to decide
I saw each of these. They follow the rules as they're written, but could hurt someone.

**Schedules**
- **Moving the time earlier can cost a week.** At 17:50 on the Friday, changing 18:00 to 17:00 puts that evening's draw off until 12 March. Changing it back doesn't undo that, and the form doesn't show the new deadline before Save.
- **Save moves the deadline even if nothing was changed.** On Monday, Friday becomes Wednesday, so the round keeps its Friday. If a host opens the form on Thursday and just presses Save, that round moves to Wednesday 10 March.
- **The ticket's own move can give two draws in one weekend.** If Friday becomes Sunday on Saturday 6 March, the deadlines are Friday 12 and Sunday 14 March. This is NOTES.md's open question.
- **The form for postponing follows another host silently too.** Ann typed a new date beside 18:00, Bo postponed to 09:00, and she saved her date with his time.
- **Someone whose browser is in German or Japanese reads "12:00 AM",** as in the US. Is that "their usual way"?

**What a host can do unseen**
- **Shut out someone who hasn't voted yet, despite a deadline.** Ann removes Bo, so everyone has voted, and she draws at once. The history has no entry.
- **Pin thrown-out ballots on someone else.** Ann calls off a round and renames herself Cy. Every entry then gives Cy as the host.
- **Change what the ballots mean.** After three votes, "What shall we play?" became "Which game shall we ban?". The result has only the new question.

**Repeats and rounds**
- **Stopping a repeat loses the resting winner.** "All of last round's options" then comes without it.
- **Any member can undo a winner's rest,** by suggesting it afresh. Azul won two weeks running.
- **A repeat ends without saying so.** After the third empty round, the screen says only that nobody voted.
- **If the only host is disabled, nobody can stop the repeat,** and it goes on drawing.
- **A member can miss that their ballot was thrown out.** If a host calls off a round and opens another while their tab is hidden, they come back to an empty hat with no notice.
- **Options can look the same, or blank.** "Catan" with a zero-width space is accepted beside "Catan", and so is a name that's only U+200E.
- **A group's card says "No rounds yet."** after its only round was called off or ended empty.

### What I tried
- **The built server,** on data from the build before deadlines: 120 members, 300 rounds and 30 of the longest options. The history was unchanged, and opened in Chromium in under a second. Of twelve draws sent together, one succeeded. With 24 people voting through a real deadline and then a `kill -9`, the one result had just the accepted ballots. I also tried a repeated request, a caller who wasn't signed in, and a log cut short.
- **The page in Chromium:** the three deadline forms by keyboard, with half-typed times and zones, and the largest group at a phone's width.
- **Scenes:** dialogs left open across a deadline or another host's change, lost replies, reloading a filled form, a clock set back, odd zones, languages, names and ballot counts, and signing up with an invited address.
- **The proofs:** in a copy, I made the deadline's step save a repeat's next round with no options, and `stet prove` still passed. The real code keeps them, but README.md called that proved.
