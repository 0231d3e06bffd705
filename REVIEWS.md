# Reviews

## 2027-01-09, of 88b5b0e
Two bugs, both on the page. I found no wrong count, no loss of a saved answer, and no way to read or change someone else's.

### Bugs
**1. A begun answer is lost at a reload, if the "Saved" message was dismissed or a withdrawal was cancelled.**
- Input: in Chromium, save an answer, which opens the next feature. Press the × on "Saved your answer on…". Pick "Pleased with it" and "Unhappy without it", and reload. It's the same if the × is pressed after picking.
- Also: open a feature that you've answered, press Withdraw and then Cancel, pick another feeling, and reload.
- Right answer: the picks are back. NOTES.md says "An answer that I've begun is back in its form after a reload". They are if the message is left to fade.
- What it did: the form came back blank, or with the old answer, and gave no warning. If a comment had been typed too, that was quoted under "This page has changed, and your text may not have been saved", and neither it nor the picks were put back.

**2. On a phone, one long department name hides every department's figures on a feature's screen.**
- Input: add "Developer Experience and Infrastructure" (39 characters, of 40 allowed) and "Web". Answer necessity for Cache in the first. As a lead, open Cache's results at 360 wide, and scroll "By department" sideways.
- Right answer: each department's leading reading can be read, as it can with short names. SPEC.md says that the lead sees it, and README.md that the screens fit a phone.
- What it did: the names stay pinned over all but 55 px of the table, so a tile, which is 104 px wide, can never be seen whole. It opens showing "Ne" and "1 of 1,", without "thin" or the "!". There's 85 px at 390 wide, and 15 px at 320. The table on Results is fine.

### Gaps for the owner to decide
I saw each of these. None breaks a written rule.
- **Withdrawing everything shows a lead which answers were one person's.** Results from just before and after one withdrawal differed in exactly that person's 34 answers. A lead who recognizes one comment then knows them all. Engineers are warned about when they "answered or moved", but not about withdrawing.
- **"Withdraw all my answers" leaves some.** Ann's comments in a closed round and on a decided feature stayed with the leads, and she still counted in the turnout. When the feature was reopened, her answer counted on an open feature again. This is NOTES.md's open question.
- **A withdrawn comment stays on the server's disk.** Its text was still in the data folder after three restarts, though withdrawing one answer says that it "will be deleted".
- **A reload skips the check for a rewording.** Pick both feelings, have the team reword the feature, and reload. The picks come back under the new words with no warning, and Save accepts them.
- **A name can look just like another, or be invisible.** Beside "Web", it accepted "Web" with a Cyrillic "е", or with U+200C, U+200D or U+200E in it. It also accepted a name of just U+200E. Twins would split a department's answers.
- **One mailbox can answer twice,** as ann@ and ann+2@. The owner has settled that a second address may join.

### What I tried, and found right
All on the built server, with Chromium, apart from the slow and lost requests, which were in scenes.
- Results, as a visitor, an engineer and the team. Another person's repeat key, rounds that don't exist, and the team taking over or withdrawing a lead's invitation.
- Two withdrawals, a save and a move at once, 100 times. Two leads demoting each other, 60 times.
- Killing the server during 36 withdrawals, which left each whole or not done, and a closed round as it was. With its data cut short, it refused to start.
- Withdrawing with a form open on another device, during a late save, in an outage, by a double click, and with Back pressed at the question. Someone else signing in at the same device.
- All 1,770 rows of a spreadsheet against my own counts, with names such as `=SUM(1)`, `3-4` and `<b>x</b>`. The tiles and marks in "What changed", at 16 widths from 320 to 1920.
- 300 features, 60 departments, five rounds and about 37,000 answers, most with 500-character comments. Results opened in about a second.

## 2027-01-09, a second review, of def7516
Two more bugs, both on the page. The code hasn't changed since the review above, so I looked elsewhere. I found no wrong count, and no way to read or change someone else's answer.

### Bugs
**1. From 640 to 768 wide, the results table doesn't say which department each reading belongs to.**
- Input: Ann in Web says necessity for Farm, and Di in Data says unwanted. As a lead, open Results at 768 by 1024, as on a tablet, or at 667 by 375, as on a phone held sideways.
- Right answer: "The leading reading in each department" labels its tiles Everyone, Data and Web, as it does at 639 and at 769. SPEC.md says that the lead sees the leading reading for each department.
- What it did: it stacked three tiles with no names: a tie, Unwanted and Necessity. The only name on the card is "Needed by Web", which sits right above Everyone's tie and reads as its heading. The names are missing on every feature, with two departments or ten.

**2. After a reload, one half of a begun answer is joined to the other half from another device, and saved with no warning.**
- Input: save necessity for Cache (indifferent with it, unhappy without it). On one device, pick "Pleased with it", so that the form reads Both, and don't save. On another, pick "Indifferent without it", and save that as Irrelevant. Reload the first, and press "Save and continue".
- Right answer: the form has the pair that I began, or the one that I saved, or says that my answer has changed. NOTES.md says "An answer that I've begun is back in its form after a reload". Without the reload, the save is refused with "This changed while you were editing".
- What it did: the form showed pleased with it and indifferent without it, which is Delight, a pair that neither device chose. It gave no warning, and Save put that in place of the newer answer. Leaving by a link and pressing Back shows the same pair.

### Gaps for the owner to decide
I saw each of these. None breaks a written rule.
- **Once a round starts, the team can delete a feature with no hint that it has earlier answers.** Features shows 0 answers for it, and asks only "Delete Farm?". The closed round keeps its copy, but if Farm is listed again, it isn't compared with that round. A feature that an earlier round decided also shows 0 answers.
- **"People who've answered" leaves out those who haven't picked a department.** It said "1 of 1" when five more engineers had joined and never answered. So those who took least part make the turnout look complete.
- **A click outside "List a feature" throws away its name and description,** without asking.
- **The number keys stop working after a click on the feature's name,** though the form still offers them.
- **Searching the results table for a department finds nothing.** "Security" gave "No results", though "Needed by" shows departments' names.

### What I tried, and found right
All on the built server, with Chromium and a mail relay of my own.
- Upgrading data from the build before rounds, with a form open. The results and comments were the same, the typed comment was quoted, and withdrawing everything worked. Both older builds then refused the data, as README.md says.
- A data file that couldn't grow, which refused the save and kept the last good one. A second server on the same folder, the folder through a link, and ADMIN_EMAIL set to an engineer's address.
- Refused, deferred and hanging mail among good mail. Joining with an address that's invited, or taken in other capitals, and 120 people joining from one network address.
- Demoting a lead and disabling an engineer with their pages open, and signing in again with an answer begun.
- A begun answer through a closed tab, a 35-second outage, a slow save, a double click, a renamed round and a decision. A begun decision through a reload, Back, a rewording and a new need.
- Comments of 500 and 501 emoji, and with a NUL, leading newlines or `</textarea></script>`. Bad rounds and ids in the address.
- 400 engineers polling for changes while about 1,700 answers were saved in 40 seconds. No save took a second, and the totals on the lead's open page matched mine.

I couldn't try backups, since `stet deploy docker`, which writes out/backup, doesn't run on this machine.
