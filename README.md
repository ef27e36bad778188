# After the Storm

A dam safety roll call, written in Stet. A state engineer lists the dams, and after a storm enters its rainfall by county. The owners that it affected are mailed, and report all clear, a concern, or that they can't reach the site. Her board follows their reports as they come in. It ranks the silent dams by what lies downstream, draws each river, and flags every dam below a concern.

NOTES.md has the rules.

## Trying it

    stet build
    SMTP=log ADMIN_EMAIL=you@example.com ADMIN_PASSWORD=choose-a-password tmp/main

Sign in at http://127.0.0.1:8080. Under Dams, choose Import and paste in docs/sample-dams.csv. Invite an owner under People, and give them a few dams, or take some yourself. Then enter a storm. `SMTP=log` prints the mail in place of sending it.

Anyone can join, but sees nothing until a dam is listed in their name. Admins make people engineers, and can demote or disable each other.

## When the clocks go back
A time that's typed in the repeated hour could be either of two, and the app can't ask which, so it takes the safe side. A storm's end is the second, unless that's still in the future, and a report's time is the first. So an end can be saved an hour late, and a good all clear from that hour can be refused. Its owner has to look again, and choose "Just now" or a time after that hour. A correction that doesn't touch the end never moves it, so to move an end that was saved as the first of the two, type it again.

## How sure each rule is
The proofs take Stet's store and its sign-in on trust, and say nothing of a call that panics.

### Proved of every change
- Owners report only for their own dams, and in their own name.
- No all clear is saved from before the storm ended, and no inspection or storm's end is in the future.
- No report or note is changed or removed, except that a concern can be resolved. No storm is deleted.
- A note belongs to whoever sent it, and why a concern was resolved belongs to whoever reported it.
- Only an engineer changes dams or storms, logs a call, resolves a concern or closes a roll call.
- A closed roll call takes no reports or corrections, and isn't rewritten. While a concern is open, its roll call isn't closed and its dam isn't removed.

### Proved of an open roll call
These go from the saved rows to the server's reply, however many roll calls are open.
- **Who is asked.** An owner is asked about a dam just when it's theirs, and its county's reading reaches its trigger or it has reported a concern for that storm. They're also shown their dams that have a report for that storm, or are below a concern on that roll, and no one else's.
- **The answer.** A dam that reported a concern shows it until it's resolved. Otherwise its last report that counts makes it all clear or unreachable. An all clear doesn't count if it's from before the storm ended, or before a concern from any storm was seen. No dam is clear while it has an open concern, and once that's resolved the dam has no answer in any open roll call where its owner hasn't reported since.
- **Flags.** Every open concern is on the board, at its own dam. It flags every dam downstream, however far and whatever it has answered, and no other.
- **Nothing drops out of sight.** A listed dam that has a report for the storm is on the board, even if the report no longer counts. One that reported a concern for it has an answer or is on the call list, whatever its rainfall.
- **The call list** has each dam that's asked and silent, once, and no other. Those below a concern come first, and then those with the most dams beneath them. The unreachable dams are listed likewise.
- **The tally** counts every dam as it stands.
- **Closing.** The board gives the page each answer and flag, to send back. A roll call closes just when those are still right, dam by dam, and its concerns are resolved. It's kept as it stood. That the page sends back the ones that it showed is only tested.
- **A report** is accepted just when its owner is shown that check, its time is allowed, and a concern has a note. Its finding and time are saved as they were sent.

### Proved in part
- **Readings.** In a new storm, each county finds just the reading that was entered for it. Which spellings are one county is left to Stet's `unicode.name_key`. A correction goes through the same proved function, but saving it is only tested.
- **Times.** The proofs go by the time that a report gives, and "Just now" is when it reaches the server. That the page doesn't send an all clear as "Just now" over five minutes after that was chosen is only tested. So is finding the two moments that a repeated time could be, and that a correction leaves an untouched end alone. Given the two, a new storm is proved to end at the later one that has passed.
- **Mail.** Of the dams that a change touches, just the owners of those on a call list are due a request. Each owner below an open concern is due a warning. Finding the touched dams and the engineers, and mailing each notice once, are only tested.
- **Notes.** Only one function can read a saved note, or why a concern was resolved, and it never gives an owner someone else's. Nor does any reply or refusal from the three calls that give an owner the app's data depend on one. A new call has to be added to src/privacy.stet, though a test tries every route by itself. That no mail has a note is only tested.

### Checked as it runs
That a river never runs in a circle or to an unlisted dam, and that an owner sets nobody else's name, are checked on every change.

### Only tested
Everything else is only tested. That includes the page, the import, edits to dams, the engineers' first screen, that a board is never refused, what a closed roll call shows, ties in the ranking, the totals by county, which owners are shown as disabled, and the names and figures beside a dam. One test compares the server and its mail with a plain model of two roll calls, on generated steps. Another holds and closes a roll call of 8,000 dams. No test has hundreds of people online at once.

Each open concern slows every owner's screen and report. With 8,000 dams, 300 owners' screens took 0.6 seconds in all to refresh with 50 concerns open, and 3.6 seconds with 200.

`stet prove` proves the claims. `stet test --scripts` runs the tests, which need Node 22.15 or later and Chromium.

## Finding your way
- src/model/ has the rules of a roll call, as plain functions. Start at roll.stet.
- src/state.stet and src/rules.stet say what's saved and how it may change. src/access.stet says who may see it.
- src/meaning.stet says what the saved rows mean, and the claims on a reply are in its terms. The rules for an answer and a river are at the ends of src/model/report.stet and river.stet.
- The rest of src/ is what the page calls, and the mail. The tests share the valley that's drawn in src/valley.tests.
- site/src/ is the page, and its board/ is the engineer's roll call.

The page uses Stet's look, data_table, icons, dialog, toasts, tabs, menus and combobox. The rivers don't use tree_view, which would put the outlet on top and fold branches away, or zoomable, since they run down the page and fit a phone. The call list isn't a data_table, because its order is the point and shouldn't be changed. The same dams are in one on the next tab.

## Putting it online
Stet's pages are experimental.

For a hosting service, run `stet release --verify --target x86_64-linux-gnu` and then `stet deploy docker`, which adds a Dockerfile and out/backup. Ship everything in out/, and give it these settings. `stet doc DEPLOY BACKUPS` has the rest.
- HOST=0.0.0.0 serves other machines, and PORT is 8080 by default. HOSTS lists the names that people call it by, separated by commas, such as notes.example.com or a router's nas.lan or nas.fritz.box. The server refuses any other, apart from an address or a local name such as localhost.
- STET_BEHIND_PROXY=https says that a proxy in front of it handles TLS. With no proxy, as on a local network, set it to `none`. Passwords and cookies then travel unencrypted.
- DATA is the folder that it saves in, which has to be on a disk that lasts. After the first start, set DATA_THERE=1, so that it won't start empty if that disk is missing. Back it up with `out/backup --from FOLDER --to NEW_FOLDER`, and never with cp.
- ADMIN_EMAIL and ADMIN_PASSWORD add an admin. Use an address that's yours, since its mail can reset the password. If no admin can sign in, a new address adds another.
- SMTP is the mail relay's HOST:PORT, and SMTP_LOGIN is user:password@HOST if it needs a login. MAIL_FROM is the sender's address, and SITE_URL is where a mail's links lead.
