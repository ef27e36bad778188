# After the Storm

A dam safety roll call, written in Stet. A state engineer lists the dams, and after a storm enters its rainfall by county. The owners that it affected are mailed, and report all clear, a concern, or that they can't reach the site. One all clear answers every open roll call that asks the dam, if that storm had ended when the dam was seen. The engineer can also record what she's told by phone, or what the state saw, and withdraw a mistake. Her board follows the reports as they come in. It ranks the silent dams by what lies downstream, draws each river, and flags every dam below a concern.

NOTES.md has the rules, and REVIEWS.md has what the reviews found at the time.

## Trying it

    stet build
    SMTP=log ADMIN_EMAIL=you@example.com ADMIN_PASSWORD=choose-a-password tmp/main

Sign in at http://127.0.0.1:8080. Under Dams, choose Import and paste in docs/sample-dams.csv. Invite an owner under People, and give them a few dams, or take some yourself. Then enter a storm. `SMTP=log` prints the mail in place of sending it.

Each dam in an import has to be on one line. A ditto mark (") opens a quoted cell that would swallow the lines below it, so any cell that runs over the end of a line is refused. A real two-line cell is refused too, even in a column that's ignored.

Anyone can join, but sees nothing until a dam is listed in their name. Admins make people engineers, and can demote or disable each other.

## "Just now"
An all clear is dated from when "Just now" was chosen. The page says how long ago that was, and the server counts back from its own clock, so the device's may be wrong. Time that's lost on the way to the server can't be known, so the date is late by that much, and a storm that ended within it is cleared. That's usually under a second, but on a poor connection the page keeps trying for 30. Nor can the page tell how long a device slept if its clock is also set back meanwhile.

## When the clocks go back
A time that's typed in the repeated hour could be either of two, and the app can't ask which, so it takes the safe side. A storm's end is the second, unless that's still in the future, and a report's time is the first. So an end can be saved an hour late, and a good all clear or "unable to reach" from that hour can be refused. Its owner has to go again, and choose "Just now" or a time after that hour. An engineer who records an answer has no "Just now", so she needs a time after that hour. An "unable to reach" or a concern that's typed in the second is taken as the first too, so an all clear from the hour in between is taken to be later than it. A correction that doesn't touch the end never moves it, so to move an end that was saved as the first of the two, type it again.

## How sure each rule is
The proofs are about the server, so what the page shows and sends is only tested. They believe the times that people give. They take Stet's store and its sign-in on trust, and say nothing of a call that panics.

### Proved of every change
- Owners report only for their own dams, and in their own name. Any other report is an engineer's, in her own name and with its source.
- No all clear or "unable to reach" is saved from before the storm ended, and no inspection or storm's end is in the future.
- No report or note is changed or removed, except that a concern can be resolved, and any other recorded answer can be withdrawn, once and for good. No storm is deleted.
- No dam is given a name or a county that has a line break.
- An owner's note, and why their concern was resolved, are saved as private to that owner and the engineers. A recorded answer's note and reason, and who "Someone else" was, are saved as private to the engineers.
- Only an engineer changes dams or storms, logs a call, records or withdraws an answer, resolves a concern or closes a roll call.
- A closed roll call takes no reports, withdrawals or corrections, and isn't rewritten unless an engineer reopens it. While a concern is open, its roll call isn't closed and its dam isn't removed.

### Proved of an open roll call
These go from the saved rows to the server's reply, however many roll calls are open.
- **Who is asked.** An owner is asked about a dam just when it's theirs, and its county's reading reaches its trigger or it has reported a concern for that storm. They're also shown their dams that have a report for that storm, or are below a concern on that roll, and no one else's.
- **The answer.** A dam that reported a concern shows it until it's resolved. Otherwise the report that was seen latest, of those that count, makes it all clear or unreachable. A tie goes to the one sent last. While a dam has an open concern from another storm, its all clear shows as a concern.
- **What doesn't count.** An all clear never clears a dam if it's from before the storm ended, or from before a concern there was seen, in any storm. Nothing from before the storm ended takes a dam off the call list, other than an open concern. A withdrawn answer changes nothing, and the word of "Someone else" clears no dam.
- **Once a concern is resolved,** reports that were sent before the concern no longer count, in any open roll call. Those that were sent while it was open still can, so resolving it may make the dam all clear at once.
- **Resolving.** Just that concern is resolved. If nothing has changed since, the dam then stands as the server told the Resolve dialog that it would, in any open roll call. That the dialog is never refused that answer, puts it into the right words and keeps up is only tested.
- **Flags.** Every open concern is on the board, at its own dam, and with its source if it was recorded. It flags every dam downstream, however far and whatever it has answered, and no other.
- **Nothing drops out of sight.** A listed dam that has a report for the storm is on the board, even if the report no longer counts. One that reported a concern for it has an answer or is on the call list, whatever its rainfall.
- **The call list** has each dam that's asked and silent, once, and no other. Those below a concern come first, and then those with the most dams beneath them. The unreachable dams are listed likewise.
- **The tally** counts every dam as it stands.
- **Closing.** The board gives the page each answer and flag, to send back. A roll call closes just when those are still right, dam by dam, and its concerns are resolved. It's kept as it stood.
- **A report** is accepted just when its owner is shown that check, its time is allowed, and a concern has a note. Its finding, time and note are saved as they were sent, and one that's refused is saved nowhere.
- **Several storms.** An owner's all clear is also saved, once, in each other open roll call that asks the dam and whose storm had ended when the dam was seen, and in no other. It has the same dam, name, time and private note there. Their other findings are saved only where they were sent. The reply names just the storms that the report was saved for. It's only tested that an all clear sends no mail, that a recorded answer doesn't spread, and that a roll call doesn't pick up a report later.
- **A recorded answer** is accepted just when its dam is listed, its time is allowed, a concern has a note, and "Someone else" gives only a concern. Its finding, time and source are saved as they were entered. It can be withdrawn just when it isn't a concern and hasn't been already.

### Proved in part
- **Readings.** In a new storm, each county finds just the reading that was entered for it. Which spellings are one county is left to Stet's `unicode.name_key`. A correction goes through the same proved function, but saving it is only tested.
- **A dam's list of reports.** Each report in it is marked as recorded or withdrawn just when it was. It's only tested that the list is complete, reaches the right screen, and has the right findings, times, names, notes and reasons.
- **Times.** An all clear is dated no later than the page says that "Just now" was chosen, and answers no storm that ended after that. That the page measures this rightly, and holds one back after five minutes, is only tested. When the clocks go back, a new storm is proved to end at the later of the two moments that has passed. Finding those two, and that a correction leaves an untouched end alone, are only tested.
- **Mail.** Only the owner of a dam on a call list is picked for a request, and each owner below an open concern is picked for a warning. A recorded concern is never put to the engineers as an owner's. It's only tested that each mail is then sent, once and with the right words, that every engineer is warned, and that an owner is told of a recorded answer. If the mail relay rejects an address or its mailbox is full, that mail is dropped, and only the server's log says so.
- **Notes.** An owner is never shown a note, a reason or a name that's private to someone else, and the app's replies and refusals to owners give no hint of one. That's proved of the three calls that give an owner the app's data. A new call has to be added to src/privacy.stet, though a test tries every route by itself. That private text isn't copied anywhere else, such as into a mail, is only tested.

### Checked as it runs
That a river never runs in a circle or to an unlisted dam, and that an owner sets nobody else's name, are checked on every change.

### Only tested
Everything else is only tested. That includes the page, that an import adds a dam for each line or none, edits to dams, logged calls, the engineers' first screen, that a board is never refused, what a closed roll call shows, ties in the ranking, the order of the storms in a report's reply, a concern's note on its card, the totals by county, which owners are shown as disabled, and the names and figures beside a dam. One test compares the server and its mail with a plain model of two roll calls, on generated steps. Another holds and closes a roll call of 8,000 dams, and then answers ten at once. No test has hundreds of people online at once.

Each open concern slows every owner's screen and report. With 8,000 dams, 300 owners' screens took 0.6 seconds in all to refresh with 50 concerns open, and 3.6 seconds with 200.

`stet prove` proves the claims. `stet test --scripts` runs the tests, which need Node 22.15 or later and Chromium.

## Finding your way
- src/model/ has the rules of a roll call, as plain functions. Start at roll.stet.
- src/state.stet and src/rules.stet say what's saved and how it may change. src/access.stet says who may see it.
- src/meaning.stet says what the saved rows mean, and the claims on a reply are in its terms. The rules for an answer and a river are at the ends of src/model/report.stet and river.stet.
- The rest of src/ is what the page calls, and the mail. An owner reports in checks.stet, and an engineer records and withdraws in recording.stet. The tests share the two valleys that are drawn in src/testing/.
- site/src/ is the page, and its board/ is the engineer's roll call.

The page uses Stet's look, data_table, icons, dialog, toasts, tabs, menus and combobox. The rivers don't use tree_view, which would put the outlet on top and fold branches away, or zoomable, since they run down the page and fit a phone. The call list isn't a data_table, because its order is the point and shouldn't be changed. The same dams are in one on the next tab.

## Putting it online
Stet's pages are experimental.

For a hosting service, run `stet release --verify --target x86_64-linux-gnu` and then `stet deploy docker`, which adds a Dockerfile and out/backup. Ship everything in out/, and give it these settings. `stet doc DEPLOY BACKUPS` has the rest.
- HOST=0.0.0.0 serves other machines, and PORT is 8080 by default. HOSTS lists the names that people call it by, separated by commas, such as notes.example.com or a router's nas.lan or nas.fritz.box. The server refuses any other, apart from an address or a local name such as localhost.
- STET_BEHIND_PROXY=https says that a proxy in front of it handles TLS. With no proxy, as on a local network, set it to `none`. Passwords and cookies then travel unencrypted.
- DATA is the folder that it saves in, which has to be on a disk that lasts. After the first start, set DATA_THERE=1, so that it won't start empty if that disk is missing. Back it up with `out/backup --from FOLDER --to NEW_FOLDER`, and never with cp.
- ADMIN_EMAIL and ADMIN_PASSWORD add an admin. Use an address that's yours, since its mail can reset the password. If no admin can sign in, a new address adds another.
- SMTP is the mail relay's HOST:PORT, and SMTP_LOGIN is user:password@HOST if it needs a login. MAIL_FROM is the sender's address, and SITE_URL is where a mail's links lead.
