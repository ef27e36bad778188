# Reviews

## 2027-01-08, at 755ecd1
I found three small bugs. I found no way to read another owner's note, to report for another's dam, or to lose a saved report or a flag.

**What I tried.** On the built server: a stranger, one report sent eight times at once, restarts, about 30 odd imports, dates back to the year 0, a mail relay that refuses, and 8,000 dams with three storms and 200 concerns, where no call that I timed took much over a second. In the page: one all clear for two storms, reloads, lost replies, a phone that goes offline, a clock that's set back, odd rainfall, half-typed pickers, two engineers correcting one storm, and counties that change under an open form. In Chromium, a board of 8,000 dams drew in about 3 seconds. I didn't try hundreds of people online at once.

Below, Up (Ann) flows into Low (Bo), and Pond stands alone, as in TICKET.md. The storm First ended at 6:00.

### Bugs, worst first
1. **The Resolve dialog says that the dam won't become all clear, and then it does.** Ann reports a concern at Up, and then an all clear, both seen at 8:00. Eve presses Resolve, and reads "That doesn't make the dam all clear, which takes another look."
   - Right: the dialog tells her what will happen. NOTES.md and the ticket's case 5 do want an all clear that was sent after the concern to count.
   - Seen: once she confirms, Up is all clear and isn't on the call list. Nobody is asked for the other look that she was promised.
2. **Two stray quotes in an import swallow the dams between them, with no warning.** Import these rows with tabs between the cells, a blank last cell, and ditto marks for the county:

       name  county  inches  downstream
       A     X       2
       B     "       2
       C     "       3
       D     Y       2

   - Right: it's refused, since an import "adds none if any row is wrong", or else all four are listed.
   - Seen: three dams are added. C is missing, and B has C's trigger and a county of "2", a tab, a line break and "C". With commas, the rows `"A,X,2,` and `B,X,2,` and `C",X,2,` likewise become one dam. That's legal CSV, and I didn't check which spreadsheets copy a quote that way.
3. **A tie in the call list depends on capital letters.** List Deer Creek, DeWitt, de Soto, Lake Austin, LAKE WACO and Zion, with the same county and trigger and nothing below them, and enter a storm that asks them.
   - Right: de Soto, Deer Creek, DeWitt, Lake Austin, LAKE WACO, Zion. NOTES.md breaks such a tie by name, and compares names without regard to case.
   - Seen: DeWitt, Deer Creek, LAKE WACO, Lake Austin, Zion, de Soto.

### For the owner to decide
I saw each of these. Most follow from a rule or a gap that README.md or NOTES.md gives, but could hurt.
- **"Just now" can clear a storm that hadn't ended.** Ann chooses it at 12:00 under First, and sends at 12:04. Meanwhile Eve enters Second, which ended at 12:03. Up is all clear in both, though Ann's form wasn't for Second. It can't be out by much over five minutes.
- **A resolved concern lets an older all clear hide a newer "unable to reach".** Ann can't reach Up at 11:00. Eve records a concern that was seen at 7:00, and resolves it. Ann sends an all clear from 9:00, and Up is all clear.
- **An "unable to reach" from before the storm takes a dam off the call list.** Bo's, from 1:00, moves Low to the second list, though nobody has tried since the storm ended.
- **When the clocks go back, an all clear can count though it's from before a concern.** In New York, Ann types 1:15 for a concern, meaning the second, and then 1:45 for an all clear, meaning the first. Both are taken as the first, so the dam is all clear once the concern is resolved. README.md gave this gap only for "unable to reach".
- **A warning that the relay refuses is never sent.** After "552 5.2.2 mailbox full" or "550 5.1.1 no such user", the mail about a concern is given up at the first try. Only the server's log says so, and the board doesn't.
- **An owner who is writing a concern when the roll call closes can't send it.** The form goes, their text is quoted, and the screen says "No storm calls for a check at your dams." Nothing there tells them to phone.
- **The list of closed roll calls has no column for concerns.** Close First while Up's answer there is a concern from Second, Low is all clear and Pond is silent. Its row reads All clear 1, Unable to reach 0 and No answer 1, so the dam in trouble is the one that's left out.
- **A flagged dam's all clear is green in the tally and its bar,** though NOTES.md says that it isn't green on any screen. "Below a concern" is counted beside it, in red.

## 2027-01-08, at c523ee8
A second review of the same code, looking where the first didn't. I found three more small bugs, all in the page. I found no lost report or flag, and no wrong answer from the server. The bugs above still stand.

**What I tried.** On the built server: 600 owners online while two reports a second came in, a relay that's slow, or that defers or hangs on one address in five, a kill in the middle of 300 concerns, data saved by the first release (8decc3e), inviting and joining at an address that's taken, a changed ADMIN_EMAIL, and eight more odd imports. In Chromium: an all clear sent with no signal from a page that then sleeps for six minutes, a session that ends under the form, one dam's forms for two storms at once, Back and Forward under the dialogs, a dam removed under an edit of the one above it, the tables' searches and filters, and a phone's width. In a scene: an invitation that has expired. I didn't try a release build or a backup.

The names are as above, and Second ended at 7:00.

### Bugs, worst first
1. **An owner whose dam no roll call involves is never told to phone.** First leaves 3 inches in X and 1 in Y. Bo sees seepage at Low, and opens his screen.
   - Right: NOTES.md says that he can't report, "and is told to phone".
   - Seen: "The state isn't waiting for any report from you" and "No storm calls for a check at your dams", with no word about phoning. Only the server's refusal says that, and he has no form to get it from.
   - The first review saw this when a roll call closes under a form. It also happens while one stays open. Ann reports a concern at Up, so Bo is warned and begins a concern of his own. Eve resolves Ann's. His form goes, his text is quoted, and he gets that same screen.
2. **The County filter leaves out dams whose county was typed in other capitals.** Import A and C in "Alder" and B in "ALDER", and enter a storm that asks them. Under Every answer, filter by Alder.
   - Right: A, B and C. NOTES.md compares counties without regard to case, and the Rainfall tab has one row for Alder, with 3 dams asked.
   - Seen: A and C. The filter lists ALDER as another county, and so does the one under Dams.
3. **The board says that nobody has seen a dam that was inspected after the storm.** First leaves 3 inches in X and 1 in Y. Ann sends an all clear for Up from 10:00, and then an unable to reach from 11:00.
   - Right: Up is unreachable, and Pond is the only dam that nobody has seen.
   - Seen: Up is listed under "Nobody has seen these since the storm", and the Close dialog says "Nobody has seen 2 dams since the storm". The mistake is on the safe side.

### For the owner to decide
I saw each of these.
- **An owner whose invitation has expired is asked, but can't answer.** Invite Di, give her a dam, and enter a storm eight days later. She's mailed a request, but her link has expired and "Forgot your password?" sends her nothing, so she has to be invited again. The call list shows her like any other owner, though it does mark one who's disabled.
- **Reopening a roll call erases a removed dam from it for good.** Up has a concern in First, which is resolved. Close First, and remove Up. The closed roll call still shows it. Reopen First and close it again, and Up is gone from it, with its reports. The dialog says only that it's "worked out again from today's list of dams".
- **An all clear that a concern has set aside looks as if it counts.** Ann sends one from 9:00. Eve records a concern in Second that was seen at 8:00, resolves it, and closes Second. In First, Up is unanswered, as NOTES.md wants. But Eve's drawer and Ann's card list just that all clear, with no "This doesn't count" and no mention of the concern. Ann may well think that the new request is a mistake.
- **Two dams with one name can't always be told apart.** Ann owns a Mill Pond in Alder and another in Birch. Neither is asked, and each is below a concern. Her two cards have no county, so she could report on the wrong one. No mail to an owner names a county, and nor does a concern's card on the board.
- **With 200 concerns open and 600 owners online, reports are turned away.** README.md names this gap. I used 8,000 dams, two storms, one board and two reports a second for 90 seconds, with a script that refreshed the owners' screens as the page does. A report's median time was 0.04 seconds with 50 concerns open, 0.2 with 100, and 14 with 200. With 200, 29 of the 180 got a 503, which my script didn't retry. Every report that was accepted was counted.
