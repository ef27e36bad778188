# Notes

## Open questions
The brief leaves these open. Each says what the app does today.

1. **Who ends a concern?** Only an engineer, who says why. An owner's later all clear doesn't, so no concern can come and go unseen.
2. **Does a concern carry over to the next storm?** Yes. While it's open, it flags the dams below it in every open roll call.
3. **Is "unable to reach" an answer?** Yes, so the dam leaves the call list. But nobody has seen it, so it goes on a second list, in the same order, and never counts as clear.
4. **Is a dam asked if it's below a concern, but had too little rain?** No, so it isn't on the call list. It's flagged, and its owner is warned and may report.
5. **What are the dams "beneath" a dam?** Every dam on its way down the river, whether or not the storm affected them.
6. **May an engineer record an answer that she took by phone?** No, since owners report only for their own dams. She can log the call.

## Rules that always hold
### Who may see and do what
- A visitor can only sign in, join or reset a password.
- An **owner** sees their own dams, the reports on them, and the names of the dams below them and of any dam above them that has a concern. Someone who has just joined is an owner with no dams, and sees nothing.
- An **engineer** sees everything, and can invite owners. Only an engineer can change the list of dams, enter or correct a storm, log a call, resolve a concern or close a roll call.
- An **admin** is an engineer who also gives out roles.
- Owners report only for their own dams, and in their own name. That goes for engineers too.
- An owner can't read another owner's notes, even on a dam that has since become theirs.

### The roll call
- A dam is asked just when its county's rainfall is at least the rainfall that calls for a check there.
- An inspection made before the storm ended never counts as all clear for that storm, even if the end is corrected afterward.
- A concern flags every dam downstream, even ones already cleared.
- Unanswered dams below a concern come first, and then those with the most dams beneath them.
- Nobody can change or remove a report or its note.
- No storm ends, and no inspection is made, in the future.
- A closed roll call takes no reports or corrections, and one can't be closed while a concern that was reported in it is open.
- A dam that has an open concern can't be removed.
- The next dam downstream is always a listed dam, and a river never runs in a circle.

## Other rules
