# After the Storm

After the Storm is a web app that helps a state's dam safety engineers find out, after heavy rain, which dams are safe and whom to phone first.

An engineer lists the dams, each with the rainfall that calls for a check and the next dam downstream. After a storm she enters the rainfall by county, which starts a *roll call*. The owners of the affected dams are mailed, and each reports all clear, a concern, or that they can't reach the dam. She can also record what she's told by phone. The dams that haven't answered make up her *call list*, with those below a concern first, and then those with the most dams beneath them. A concern flags every dam downstream until she resolves it.

## Try a roll call
You need Stet, and Node 22.15 or later. In this folder, build the server and start it:

    stet build
    SMTP=log ADMIN_EMAIL=you@example.com ADMIN_PASSWORD=choose-a-password tmp/main

It saves in the folder data/, so remove that to start afresh. `SMTP=log` prints the mail in place of sending it.

1. Open http://127.0.0.1:8080, and sign in with that address and password.
2. Choose **Dams** and then **Import**. Paste in all of docs/sample-dams.csv, and press **Import**. That adds 16 dams.
3. Choose **Storms** and then **Enter a storm**. Give it a name, and say that it ended a few hours ago. Enter 3 inches for Tamarack and for Orrin, leave the other counties blank, and press **Start the roll call**. The call list is under "No answer yet":

       Camp Winona Lake, Beaver Meadow, Hemlock Reservoir, Foundry Pond, Pruitt Farm Pond, Whitcomb Mill, Old Ice Pond

4. Suppose that an inspector finds seepage. Choose **Hemlock Reservoir** in the list, and then **Record an answer**. Choose **Concern** and **State inspection**, say that it was seen an hour ago, type a note, and press **Record it**.
5. Close the dam's panel. The concern has flagged Slate Quarry Pond, Whitcomb Mill and Eastbridge Waterworks. Only Whitcomb Mill had enough rain to be asked, and it's now the first to call:

       Whitcomb Mill, Camp Winona Lake, Beaver Meadow, Foundry Pond, Pruitt Farm Pond, Old Ice Pond

6. The sample's dams have no owners, so to see an owner's side, take one. Under **Dams**, choose **Whitcomb Mill**, make yourself its **Owner**, and press **Save**. **Your dams** now warns you of the concern upstream, and has a **Report** button.

When every concern has been resolved, **Close roll call** keeps the roll call as it stands.

In real use, you invite owners and other engineers under **People**. Anyone can also join by themselves, but sees nothing until a dam is listed in their name. Admins make people engineers, and can demote or disable each other.

## Limits that you should know
**Answers**
- Once a concern is resolved, the reports that were sent before it are set aside, and the dam's list of reports doesn't mark them. So an older all clear that's sent afterward can hide a newer "unable to reach".
- A "Just now" all clear is dated late by however long it takes to reach the server, and clears a storm that ended in that time. That's usually under a second, but can be 30 on a poor connection. It's also late if the device's clock is set back while it sleeps.
- When the clocks go back, the app can't tell which of the two hours a typed time is in. It may save a storm's end an hour late and refuse a good report from that hour, so give a time after it. It may also take an all clear to be later than a concern or an "unable to reach" that really came after it.

**Lists**
- Reopening a roll call drops any dam that has been removed since it closed, for good.
- The list of closed roll calls has no column for concerns.
- The call list doesn't mark an owner whose invitation is unused or has expired, though that owner can't sign in to report.
- Ties by name, and the County filter, go by capital letters. So "Zion" comes before "de Soto", and "Alder" and "ALDER" are filtered apart.
- Two dams that have one name, in different counties, can look alike to their owner.
- Each dam in an import has to be on one line. A cell that runs onto the next is refused, and so is a ditto mark ("), which would swallow the lines below it.

**Mail and load**
- If the mail relay rejects an address, or its mailbox is full, that mail is dropped, and only the server's log says so. A mail can arrive twice if the server is killed while it's sending.
- Each open concern slows every owner's screen and report. In a trial with 8,000 dams and 600 owners online, reports were quick with 100 concerns open, but with 200 some were turned away.

## What is proved, and what is only tested
Stet proves the rules below for every input. The proofs are about the server, so what the page shows and sends is only tested. They believe the times that people give, take Stet's store and sign-in on trust, and say nothing of a call that crashes.

### Proved
- **Owners report only for their own dams.** Only an engineer changes dams or storms, records or withdraws an answer, resolves a concern or closes a roll call.
- **Owners can't read other owners' notes,** or the notes and names that are kept for the engineers. None of the three calls that give an owner the app's data gives a hint of one. That none gets into a mail is only tested.
- **The right dams are asked.** A dam is asked just when its county's rainfall calls for a check, or it has reported a concern for that storm. An owner is shown each of their dams that's asked, and nobody else's. Which spellings are one county is left to Stet's library.
- **No dam is cleared on poor grounds.** It isn't cleared while it has an open concern, or by an inspection from before the storm ended or a concern was seen, by a withdrawn answer, or by the word of "Someone else". Each dam's answer in an open roll call is the one that NOTES.md's rules give it.
- **A concern flags every dam downstream,** and no other, whatever those have answered. Every open concern is on the board of every open roll call.
- **The call list is complete and in order.** It has each dam that's asked and has no answer, once. Those below a concern come first, and then those with the most dams beneath them. The counts at the top of the board are right too. The order of ties is only tested.
- **A report is accepted just when the rules allow it,** and its finding and time are saved as they were given. An owner's all clear also answers each other open roll call that asks the dam, if that storm had ended when the dam was seen. An owner's report that's refused is saved nowhere.
- **The record stands.** No report or note is changed or removed, except that a concern can be resolved, and any other recorded answer withdrawn.
- **Resolving a concern does what the engineer was told,** if nothing has changed meanwhile. That the dialog puts the server's answer into the right words is only tested.
- **A roll call closes only on the answers and flags that the engineer was shown,** and once its concerns are resolved. It then takes no more reports until it's reopened.

### Checked on every change
The server refuses any change that would make a river run in a circle or to an unlisted dam, or that would let an owner set someone else's name.

### Only tested
Everything else is only tested. That includes:
- the page, and how it measures "Just now" and reads a typed time
- that mail is sent, to the right people and with the right words
- imports, edits to dams, corrections to storms and logged calls
- the engineers' first screen, a dam's list of reports, the totals by county and what a closed roll call shows
- that the server never refuses an engineer her board

One test compares the server and its mail with a plain model of two roll calls, on generated steps. Another holds a roll call of 8,000 dams. No test has hundreds of people online at once.

`stet prove` runs the proofs. `stet test --scripts` runs the tests, which need Chromium.

## Finding your way in the code
NOTES.md has the rules that the program has to keep, and AGENTS.md says how to work on it.
- src/model/ works out a roll call with plain functions. Start at roll.stet.
- src/state.stet and src/rules.stet say what's saved and how it may change, and src/access.stet says who may see it.
- The page calls most of the other files in src/. An owner reports in checks.stet, an engineer records an answer in recording.stet, and filing.stet checks both. The board comes from boards.stet, and notices.stet decides who is mailed.
- src/meaning.stet says what the saved rows mean, and the claims on a reply are written in its terms.
- Each .tests file has the tests for one subject, and src/testing/ has the helpers that they share. src/readme.tests plays the example above.
- site/src/ is the page, and its board/ is the engineer's roll call.

The page uses Stet's look, data_table, icons, dialog, toasts, tabs, menus and combobox. The rivers don't use tree_view, which would put the outlet on top and fold branches away, or zoomable, since they run down the page and fit a phone. The call list isn't a data_table, because its order is the point and shouldn't be changed. The same dams are in one on the next tab.

## Putting it online
Stet's pages are experimental.

For a hosting service, run `stet release --verify --target x86_64-linux-gnu` and then `stet deploy docker`, which adds a Dockerfile and out/backup. Ship everything in out/, and give it these settings. `stet doc DEPLOY BACKUPS` has the rest.
- HOST=0.0.0.0 serves other machines, and PORT is 8080 by default. HOSTS lists the names that people call it by, separated by commas, such as notes.example.com or a router's nas.lan or nas.fritz.box. The server refuses any other, apart from an address or a local name such as localhost.
- STET_BEHIND_PROXY=https says that a proxy in front of it handles TLS. With no proxy, as on a local network, set it to `none`. Passwords and cookies then travel unencrypted.
- DATA is the folder that it saves in, which has to be on a disk that lasts. After the first start, set DATA_THERE=1, so that it won't start empty if that disk is missing. Back it up with `out/backup --from FOLDER --to NEW_FOLDER`, and never with cp.
- ADMIN_EMAIL and ADMIN_PASSWORD add an admin. Use an address that's yours, since its mail can reset the password. If no admin can sign in, a new address adds another.
- SMTP is the mail relay's HOST:PORT, and SMTP_LOGIN is user:password@HOST if it needs a login. MAIL_FROM is the sender's address, and SITE_URL is where a mail's links lead.
