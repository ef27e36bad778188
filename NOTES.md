# Notes

## Open questions
There are none.

## Rules that always hold
### Who may see and do what
- A visitor can only sign in, join or reset a password.
- An **owner** sees only their own dams, the reports on them, and the names of the next dam below each and of any dam above that has a concern.
- An **engineer** sees everything, and can invite owners. Only an engineer can change the list of dams, enter or correct a storm, log a call, record or withdraw an answer, resolve a concern or close a roll call. Only an **admin**, who is an engineer too, gives out roles.
- Owners report only for their own dams, and in their own name. An answer that an engineer records is in her name and has its source, so it never passes as the owner's own, even at a dam that's hers. In every other rule it counts as a report.
- An owner can't read another owner's notes, or why their concern was resolved, in any roll call, even on a dam that has since become theirs.
- No owner can read a recorded answer's note, why it was resolved or withdrawn, or who "Someone else" was. That includes whoever recorded it, once she's no longer an engineer.

### The roll call
- A storm **affects** a dam when its county's rainfall is at least the dam's trigger. A dam is **asked** just when it's affected, or has reported a concern in that roll call, resolved or not. It's **on the roll** when it's asked or has an answer, and on the **call list** when it's asked and has none.
- On the call list, dams below a concern come first, and then those with the most dams beneath them. That's every dam on the way down the river, affected or not.
- A concern flags every dam downstream, even ones already cleared, in every open roll call. Only an engineer ends it, and she says why. Until then its dam can't be removed, and the roll call that it was reported in can't be closed.
- Resolving a concern leaves its dam as the Resolve dialog said, if nothing has changed since.
- A roll call closes only on the answers and flags that the engineer was shown. It then takes no reports, withdrawals or corrections.

### Reports
- Only a concern counts from before the storm ended. An all clear or an unable to reach from before that very moment is refused. One that's saved already, as when the end is corrected, stays listed but is marked as not counting, and never clears a dam or takes it off an open call list.
- No storm ends, and no inspection is made, in the future.
- No dam is ever cleared by the word of "Someone else", who can only raise a concern.
- Nobody can change or remove a report or its note. A recorded all clear or unable to reach can be withdrawn, once, and then stays listed but never counts again. No other report can be.
- An all clear never spreads to another dam, to a closed roll call, or to one that doesn't ask the dam.
- A report that's refused is saved in no roll call.

### Dams
- The next dam downstream is always a listed dam, and a river never runs in a circle.
- An import adds one dam for each line of dams, or adds none.

## Other rules
### Dams
- Rainfall is in inches, to two places. A dam's trigger is from 0.01 to 99.
- No two dams in a county share a name. For that, and to find a county's reading or an imported dam's downstream one, capitals and the spaces at a name's ends make no difference.
- A dam's name and county, and who "Someone else" was, can't have any character that Unicode ends a line at. A dam that was saved with one stays listed, but an edit has to take it out.
- A dam with no owner is still put on the call list.
- An invitation can't be withdrawn while that person is listed as an owner. Their name stays in any closed roll call that has it.
- A change to a dam applies at once to every open roll call. Its answer stands when its owner changes. When it's removed, the dams above it lead to the one below it.
- An import only adds dams. If a cell in any column, even a heading, runs over the end of a line, the refusal names the line where the first such cell begins.
- An import ignores other columns only if it has both `owner` and `phone`. Otherwise one that has text is refused, since it may be one of those under another heading.

### Storms
- A storm has one end for the whole state, and at least one reading. A county with no reading has no affected dams, and the board says so.
- The totals by county count the affected dams, though their column is headed "Dams asked".
- Times are entered and shown in the device's time zone. In the hour that's repeated when the clocks go back, a report's typed time is the first of the two. A storm's typed end is the second, unless that's still in the future by the server's clock. A correction that doesn't touch the end never moves it.
- A storm can't be deleted. One that was entered by mistake is corrected or closed.
- Closing is refused just when a concern is open or, since the engineer saw the board, a dam has joined or left the roll or its answer or flag differs. A flag differs if it names other dams, even on a dam that's off the roll. She's told, and can try again.
- A roll call can be closed with dams unseen, after a warning. It's then shown to engineers as it stood, and not at all to owners. Reopening it works it out again from today's dams.

### A dam's answer
- Unless a concern is open, the answer is the all clear or unable to reach that was seen latest, of those that count. A tie goes to the one sent last.
- An all clear from before a concern there was seen, in any storm, is refused, or doesn't count if it's saved already.
- A resolved concern sets aside every report that was sent before it, whenever that was seen. So its dam is unanswered again in every open roll call that asks it, unless it has had a report in that one since.
- While a dam's concern from another storm is open, it's asked as usual, and its all clear shows as a concern.
- Unable to reach is an answer, but never counts as clear. Those dams go on a second list, in the call list's order.
- A dam that's off the roll but has reports is still shown to the engineers and its owner, who may report again.

### An owner's screen
- A concern needs a note. Each is mailed, and has to be resolved, by itself. There's no limit on reports, but an engineer can disable an owner who abuses that.
- A "Just now" all clear is dated from when that was last chosen, by the server's clock. Other findings are dated as they arrive.
- The page holds back an all clear, and nothing else, that's sent over five minutes after "Just now" was chosen. It offers the time of that choice to confirm, by the device's clock. Unless they type another, it's never dated later than that choice, even if that clock is fast.
- Being below a concern doesn't make a dam asked. Its owner is warned, and may report in a roll call that shows that concern as an answer.
- An owner can't report on a dam that no open roll call involves. Whenever they have such a dam, their screen says to phone the engineer, and to call 911 first if it may be failing. If the form goes while they're writing, they're shown what they had typed.

### The board
- A tie in the ranking goes to the dam whose rain is furthest over its trigger, and then by name, with capital letters first. No reading counts as no rain.
- In a concern's card and in the river drawing, each flagged dam has a flag and the words "Below a concern" beside its answer. Its all clear is green only in the tally, the tally's bar and its list of reports.
- The Resolve dialog says how the dam will stand in the roll call on the screen, even for another storm's concern: all clear, unable to reach, on the call list, still a concern, or not asked. It also says whether another concern there keeps the dams below flagged. It follows changes while it's open, and keeps what's typed.
- A logged call is seen only by engineers, and isn't an answer.
- Wherever an open roll call shows a disabled owner beside a dam, it adds "Account disabled".

### Several roll calls at once
- An owner's all clear that's accepted is also saved in every other open roll call that asks the dam, and whose storm had ended when the dam was seen, even if the dam has an answer there. It's listed once in each, with the same time, name and note. No other report spreads.
- That goes by the roll calls as they are when it's sent. One that's entered, reopened or corrected later, or only later comes to ask the dam, doesn't pick it up.
- Once a report is sent, its owner is told the names of all the storms that it was saved for, beginning with the one that it was sent for.

### Recorded answers
- In an open roll call, an engineer can record an answer for any listed dam, even one that has no owner or that the storm doesn't involve.
- She types when the dam was seen. The form has no default for that, and no "Just now", which would too easily be when the call came. A refusal keeps what she typed, even if the roll call has closed meanwhile.
- The source is "The owner", "State inspection" or "Someone else", whom she names in 1 to 100 characters, not all blank.
- The dam's list of reports and a concern's card say "Recorded by", with her name and the source. The dam's owner sees those in the list, with the finding and times.
- Any engineer can withdraw one, with a reason of up to 2,000 characters, not blank. It's then marked "Withdrawn", with who did that and when.

### Mail
- An owner is mailed when a change puts one of their dams on a call list or below a new concern. Every engineer is mailed each concern. Whoever owns a dam when an answer is recorded gets one mail, naming the dam and the finding.
- A roll call sends no other mail, so there are no reminders, and starting a new release mails nobody. A disabled account gets none.
- No mail has a note in it, names "Someone else", or says that an owner reported what an engineer recorded.
