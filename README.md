# After the Storm

A dam safety roll call, written in Stet. A state engineer lists the dams, and after a storm enters its rainfall by county. The owners that it affected are mailed, and report all clear, a concern, or that they can't reach the site. Her board follows their reports as they come in. It ranks the silent dams by what lies downstream, draws each river, and flags every dam below a concern.

NOTES.md has the rules, and the questions that the brief left open.

## Trying it

    stet build
    SMTP=log ADMIN_EMAIL=you@example.com ADMIN_PASSWORD=choose-a-password tmp/main

Sign in at http://127.0.0.1:8080. Under Dams, choose Import and paste in docs/sample-dams.csv. Invite an owner under People, and give them a few dams, or take some yourself. Then enter a storm. `SMTP=log` prints the mail in place of sending it.

Anyone can join, but sees nothing until a dam is listed in their name. Admins make people engineers, and can demote or disable each other.

## How sure each rule is
`stet prove` proves these for every mutation, taking Stet's store on trust:
- Owners report only for their own dams, and in their own name.
- No all clear is saved from before the storm ended, and no inspection or storm's end is in the future.
- No report or note is changed or removed, except that a concern can be resolved.
- Only an engineer changes dams or storms, logs a call, resolves a concern or closes a roll call.
- A closed roll call takes no reports or corrections. While a concern is open, its roll call isn't closed and its dam isn't removed.

It proves these of the functions in src/model/ that work out a roll call. Gathering their rows from the store, and showing their answers, are only tested.
- A dam is asked just when its county's reading reaches its trigger. Finding that reading is only tested.
- A dam is all clear only if it was found so since the storm ended, and it has no open concern.
- A concern flags every dam downstream, however far and whatever it has answered, and no other.
- The call list has just the dams that are asked and silent. Those below a concern come first, and then those with the most dams beneath them.

Only one function can read a saved note, and it's proved never to give an owner someone else's. That no reply to another owner depends on a note is tested.

That a river never runs in a circle, or to an unlisted dam, is checked on every change. Everything else is only tested, including the page, the mail, the import, and which dams an owner sees. `stet test --scripts` runs the tests, which need Node 22.15 or later and Chromium. One holds a roll call of 8,000 dams. Nothing has tried hundreds of people online at once.

## Finding your way
- src/model/ has the rules of a roll call, as plain functions. Start at roll.stet.
- src/state.stet and src/rules.stet say what's saved and how it may change. src/access.stet says who may see it.
- The rest of src/ is what the page calls, and the mail. The tests share the valley that's drawn in src/valley.tests.
- site/src/ is the page, and its board/ is the engineer's roll call.

The page uses Stet's look, data_table, icons, dialog, toasts, tabs, menus and combobox. The rivers don't use tree_view, which would put the outlet on top and fold branches away, or zoomable, since they run down the page and fit a phone. The call list isn't a data_table, because its order is the point and shouldn't be changed. The same dams are in one on the next tab.

## Putting it online
Stet's pages are experimental.

For a hosting service, run `stet release --verify --target x86_64-linux-gnu` and then `stet deploy docker`, which adds a Dockerfile and out/backup. Ship everything in out/, and give it these settings. `stet doc DEPLOY BACKUPS` has the rest.
- HOST=0.0.0.0 serves other machines, and PORT is 8080 by default. HOSTS lists the names that people call it by, separated by commas, such as notes.example.com or a router's nas.lan or nas.fritz.box. The server refuses any other, apart from an address or a local name such as localhost.
- STET_BEHIND_PROXY=https says that a proxy in front of it handles TLS. With no proxy, as on a local network, set it to `none`. Passwords and cookies then travel unencrypted.
- DATA is the folder that it saves in, which has to be on a disk that lasts. After the first start, set DATA_THERE=1, so that it won't start empty if that disk is missing. Back it up with `out/backup --from FOLDER --to NEW_FOLDER`, and never with cp.
- ADMIN_EMAIL and ADMIN_PASSWORD add an admin. Use an address that's yours, since its mail can reset the password. If no admin can sign in, a new address adds another.
- SMTP is the mail relay's HOST:PORT, and SMTP_LOGIN is user:password@HOST if it needs a login. MAIL_FROM is the sender's address, and SITE_URL is where a mail's links lead.
