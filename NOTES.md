# Notes

## Open questions
There are none.

## Rules that always hold
### Who may see and do what
- A visitor can only sign in, join or reset a password.
- An **owner** sees their own dams, the reports on them, and the names of the next dam below each and of any dam above that has a concern. Someone who has just joined is an owner with no dams, and sees nothing.
- An **engineer** sees everything, and can invite owners. Only an engineer can change the list of dams, enter or correct a storm, log a call, record or withdraw an answer, resolve a concern or close a roll call.
- An **admin** is an engineer who also gives out roles.
- Owners report only for their own dams, and in their own name. An answer that an engineer records is in her name and has its source, so it never passes as the owner's own report, even at a dam that's hers.
- An owner can't read another owner's notes, or why their concern was resolved, in any roll call, even on a dam that has since become theirs.
- No owner can read a recorded answer's note, why it was resolved or withdrawn, or who "Someone else" was. That includes whoever recorded it, once she's no longer an engineer.

### The roll call
- A dam is asked just when its county's rainfall is at least the rainfall that calls for a check there, or it has reported a concern in that roll call. A recorded answer is a report like any other, here and below.
- A listed dam that reported a concern in an open roll call stays on that roll, and is on its call list whenever it has no answer.
- An inspection made before the storm ended never counts as all clear for that storm, even if the end is corrected afterward.
- No report dated before a storm ended, other than a concern, takes a dam off its call list.
- No dam is ever cleared by the word of "Someone else", who can only raise a concern, or by a withdrawn answer.
- A concern flags every dam downstream, even ones already cleared. It does so in every open roll call, for as long as it's open.
- Only an engineer ends a concern, and she says why. An owner's later all clear doesn't.
- Resolving a concern leaves its dam as the Resolve dialog said, if nothing has changed since.
- Unanswered dams below a concern come first, and then those with the most dams beneath them. That's every dam on the way down the river, whether or not the storm affected it.
- Nobody can change or remove a report or its note. A recorded all clear or unable to reach can be withdrawn, once, and then stays listed but never counts again. An owner's own report can't be, and nor can a concern.
- An all clear never spreads to another dam, to a closed roll call, or to one that doesn't ask the dam.
- A report that's refused is saved in no roll call.
- No storm ends, and no inspection is made, in the future.
- A roll call closes only on the answers and flags that the engineer was shown.
- A closed roll call takes no reports, withdrawals or corrections, and one can't be closed while a concern that was reported in it is open.
- A dam that has an open concern can't be removed.
- An import adds one dam for each line of dams, or adds none.
- The next dam downstream is always a listed dam, and a river never runs in a circle.

## Other rules
### Dams
- Rainfall is in inches, to two places. A dam's trigger is from 0.01 to 99.
- Names of dams and counties are compared without regard to case or to spaces at their ends. No two dams in a county share a name.
- A dam may have no owner. It's still put on the call list.
- An invitation can't be withdrawn while that person is listed as an owner. Their name stays in any closed roll call that has it.
- A dam's answer stands when its owner changes, and the new owner isn't asked again.
- A change to a dam applies at once to every open roll call. When one is removed, those above it lead to the one below it.
- An import only adds dams, and adds none if any row is wrong.
- An import is refused if a cell in any column, even a heading or one that's ignored, runs over the end of a line. It names the line where the first such cell begins.
- A dam's name and county, and who "Someone else" was, can't have a line break, even at their ends. That's any character that Unicode ends a line at. A dam that was saved with one stays listed, but an edit of it has to take the break out.
- An import ignores other columns only if it has both `owner` and `phone`. Otherwise one that has text is refused, since it may be one of those under another heading.

### Storms
- A storm has one end for the whole state, and at least one reading. A county with no reading asks nobody because of rain, and the board says so.
- The totals by county count only the dams that rainfall asked.
- Times are entered and shown in the device's time zone. "Just now" goes by the server's clock.
- In the hour that's repeated when the clocks go back, a storm's typed end is the second of the two, unless that's still in the future by the server's clock. A report's typed time is the first. A correction that doesn't touch the end never moves it.
- A storm can't be deleted. One that was entered by mistake is corrected or closed.
- Closing is refused if a dam has joined or left the roll since the engineer saw the board, or its answer or flag differs. A flag differs if it names other dams, even on a dam that's off the roll. She's told, and can try again. A logged call, or a report that changes no answer or flag, doesn't stop it.
- A roll call can be closed with dams unseen, after a warning. It's then shown to engineers as it stood, and not at all to owners. Reopening it works it out again from today's dams.

### Reports
- An all clear or an unable to reach from before the storm ended is refused, whether it's sent or recorded. The very moment of the end counts. A concern counts from any time.
- One that's already saved, or that a corrected end leaves too early, stays listed and is marked as not counting. The dam stands as its other reports leave it, though a closed roll call keeps the answer that it was closed with.
- A "Just now" all clear is dated from when that was last chosen, even on a device whose clock is wrong, and is weighed as if that time had been typed. Other findings are dated as they arrive.
- If an all clear is sent over five minutes after "Just now" was chosen, the page holds it back, and offers the time of that choice to confirm, by the device's clock. Unless they type another, it's never dated later than that choice, even if that clock is fast. Other findings go at once.
- A concern needs a note.
- Being unable to reach the site is an answer, so the dam leaves the call list. It goes on a second list, in the same order, and never counts as clear.
- Being below a concern doesn't put a dam on the call list. Its owner is warned, and may report in a roll call that shows that concern as an answer.
- An owner can't report on a dam that no open roll call involves. Whenever they have such a dam, even beside others that they're asked about, their screen says to phone the engineer, and to call 911 first if it may be failing. One who is writing a concern when the roll call closes, or stops involving the dam, loses the form, and is shown what they had typed.
- There's no limit on an owner's reports. Each concern is mailed, and has to be resolved, by itself. An engineer can disable an owner who abuses that.
- Unless a concern is open, the dam's answer is the all clear or unable to reach that was seen latest, of those that count. A tie goes to the one sent last.
- A resolved concern sets aside every report that was sent before it, whenever that was seen. So its dam is unanswered again in every open roll call that asks it, unless it has had a report in that one since. An all clear from before the concern was seen doesn't count, for any storm.
- The Resolve dialog says how the dam will stand in the roll call on the screen, even for another storm's concern: all clear, unable to reach, on the call list, still a concern, or not asked. It also says whether another concern there keeps the dams below flagged. It follows changes while it's open and keeps what's typed, and a change doesn't stop her from confirming.
- While a dam's concern from another storm is open, its owner is still asked, and their all clear shows as a concern.
- A dam stays on the roll while it has an answer, even if its rainfall is corrected downward. If it has reports but none counts, and none was a concern, it's off the roll, but is still shown to the engineers and its owner, who may report again.
- A tie in the ranking goes to the dam whose rain is furthest over its trigger, and then by name. No reading counts as no rain.
- A logged call is seen only by engineers, and doesn't change a dam's answer or rank.
- In a concern's card and in the river drawing, each flagged dam has a flag and the words "Below a concern" beside its answer. A flagged dam's all clear isn't green on any screen, apart from in its list of reports.

### Several roll calls at once
- An owner's all clear that's accepted is also their report in every other open roll call that asks the dam, and whose storm had ended when the dam was seen. That's so even if the dam has an answer there. It's listed once in each, with the same time, name and note, and is weighed like any other report. It sends no mail.
- It isn't saved or listed for a storm that ended after the dam was seen, so that storm's roll call still asks.
- Being below a concern, or staying on a roll only because of an answer, isn't being asked.
- That goes by the roll calls as they are when it's sent. One that's entered, reopened or corrected later, or only later comes to ask the dam, doesn't pick it up.
- A concern, an unable to reach and a recorded answer are saved only in the roll call that they were given in.
- Once any report is sent, its owner is told the names of the storms that it answered, beginning with the one that it was sent for. Those are all that list it, even where something else decides the dam's answer.

### Recorded answers
- In an open roll call, an engineer can record an answer for any listed dam, even one that has no owner or that the storm doesn't involve. It's for that roll call alone.
- She types when the dam was seen. The form has no default for that, and no "Just now", which would too easily be when the call came.
- The source is "The owner", "State inspection" or "Someone else", whom she names in 1 to 100 characters, not all blank.
- A refusal keeps what she typed, even if the roll call has closed meanwhile.
- The dam's list of reports and a concern's card say "Recorded by", with her name and the source. The dam's owner sees those in the list, with the finding and times.
- Any engineer can withdraw one, with a reason of up to 2,000 characters, not blank. It's then marked "Withdrawn", with who did that and when, and the dam stands as its other reports leave it.

### Mail
- An owner is mailed when one of their dams comes onto a call list, or falls below a new concern. Starting a new release mails nobody, even if its rules put a dam back on one. Every engineer is mailed each concern.
- Whoever owns a dam when an answer is recorded gets one mail, naming the dam and the finding. A withdrawal mails nobody, unless it puts the dam back on the call list.
- No mail has a note in it, names "Someone else", or says that an owner reported what an engineer recorded. There are no reminders, and a disabled account gets none.
- Wherever an open roll call shows a disabled owner beside a dam, it adds "Account disabled". The dam's rank is the same. Enabling them removes the words, and sends no mail. A closed roll call doesn't show them.
