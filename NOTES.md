# Notes

## Open questions about the spec
There are none.

## Rules that must always hold
Who may see and do what:
- A visitor sees no round, feature, department, answer or result.
- An **engineer** sees the current round's name, the features, the departments, the decisions and their own answers. Everyone chooses their own department, and nobody else can move them.
- The **platform team** also lists features and departments, and sees how many have answered each feature. Nobody else changes those lists.
- A **platform lead** also sees each round's results, comments, turnout and changes, decides what happens to each feature, and renames and starts rounds. Nobody else does any of those.
- In every round, only its author and the leads can learn what an answer says, even by guessing. Nobody is shown who gave an answer that isn't their own.

Names and saved data:
- No addition or renaming makes two departments, two features or two rounds share a name.
- Saved data opens in every later release, with the same results. What was saved before there were rounds is "Round 1".

Rounds:
- Exactly one round is current, and starting the next closes it for good. A round that has no answers can't be closed.
- Nothing that happens later changes what a closed round shows. It keeps the features, wordings, decisions, departments, names and headcounts that it had at closing.
- A new round has every open feature, and no answers. A decided feature isn't in later rounds, unless a lead reopens it, which adds it to the current one with no answers.
- A save, withdrawal, decision, renaming or start that was meant for a round since closed is refused, saying why.

Answers:
- Only I can give, change or withdraw my answer. Not even a lead can, by "Withdraw all my answers" or by deleting its feature or its department.
- Both halves of my answer are saved together, or neither is.
- A save never replaces a newer answer of mine unless I've been told that it changed.
- An answer that I've begun is back whole after a reload, so long as its feature and round are still open and my saved answer hasn't changed. Nothing is saved until I save.
- When I withdraw all my answers, those that I agreed to go together or not at all, and no others go.
- An answer counts in just the round that I gave it for, and I have at most one for each feature in each round.
- Once a feature is decided, its decision, its wording and its answers stay as they were, unless a lead reopens it.
- My answer is saved in my department. When I move, my answers on the current round's open features move with me, otherwise unchanged. The rest stay where they were counted, and I'm told where that is.

Results, within each round:
- Pleased both ways or unhappy both ways is set aside as contradictory, and never affects a leading reading. Every other pair counts in exactly one category, and in exactly one department.
- A department's leading reading is the commonest among its counted answers. A tie is shown as a tie.
- A feature that only one department can't live without is pointed out, however small that department is.
- At any width from 320 to 1920, and with any names, a lead can read each department's leading reading and see whose it is.

## Other rules that a user would notice
Answering:
- The platform team and leads may answer too, once they've chosen a department.
- A contradictory pair can be saved. Its author is warned first.
- An answer may have a comment of up to 500 characters, which leads read beside its department and its reading.
- An answer is refused if its feature has been reworded since the form showed it. Answers that were already saved still count, and their authors and the leads are told of the rewording wherever those answers are shown, even after a decision.
- The form quotes my latest answer from an earlier round, even one that was set aside, with "Reworded since" if the feature has been reworded since I gave it. "Same again" fills in its two feelings, leaves the comment alone, and saves nothing.
- Wherever I'm shown an answer that I left behind by moving, it's marked "Counted in Web", by the name that the department has in the answer's round. Nobody else sees the mark. A reopening doesn't move the answer, which stays until I save it again or next choose a department. Its form adds "Save again to count it in Data."

Begun answers and decisions:
- An answer that I've begun stays on that device until I save it, skip it, discard it, withdraw my answer from its form or sign out, or it isn't opened for six months. It outlasts its tab and the end of my session, though nobody else who signs in there is shown it. When it's put back, the form says that it hasn't been saved. A lead's begun decision is kept in the same way, until they publish it, discard it or sign out.
- If my saved answer is changed or withdrawn after I begin, the form keeps the pair and the comment that I began, and never mixes two pairs. If I hadn't picked both feelings, it has the saved pair instead. It says what's saved now, after a reload or Back too, and has a button to take that instead. If the change comes while the form is open, the first Save is refused.
- If its feature or its round closes, a begun answer is listed on that feature's screen, to read or discard. A form that's open as its round closes starts blank for the new round, and says why.

Withdrawing all my answers:
- It takes my answers on the current round's open features, with their comments, even those that are set aside. I keep my account and my department, and can answer again. Leads still see my answers on decided features and in closed rounds, as "Your account" and the confirmation both say, and someone who has only those gets no button.
- It asks first, giving the number and warning that a lead who compares the results before and after may be able to tell which answers were mine. It then says how many went.
- It's refused, saying why, if I've saved or withdrawn any answer since I was asked, even if I then put it back as it was. It's also refused if a feature that I answered in this round has been decided or reopened since. A rewording or a move doesn't stop it.

Decisions:
- A decision is refused if the wording, or the departments that can't live without the feature, have changed since the lead looked.
- A decided feature shows my answer from the round that decided it, and names that round if it's closed. A lead reopens such a feature from Decisions.
- A reopening goes by the decision that the lead saw. It joins whichever round is current, even if one has closed since they looked.

Features, departments and people:
- A feature can be deleted only while it's open and has no answers in the current round. A department can be deleted only while it has no people, even disabled ones, and no answers in the current round.
- A round's name has up to 40 characters, as a department's does.
- Names are compared without U+200B, U+2060, U+FEFF and U+00AD, and with each run of white space, no-break spaces included, as one space. Capitals, spaces at the ends and how an accent was typed make no difference either.
- Two features or departments that were saved with the same name stay apart, each with its own people and answers. Either can keep its name exactly, or take one that's free. It can't be respelled, as from "Dev  Ops" to "Dev  ops" while "Dev Ops" is listed.
- Someone who is disabled stays in that round's headcounts, and their answers still count, since disabling mustn't be a way to take back what a person said. They're left out of any round that starts while they're disabled, unless they're enabled during it. Departments lists those who are left out beside each headcount.

Results:
- Results opens on the current round, and each round also has an address that stays with it. The spreadsheet's last column names its round.
- In the results table, "Needed by" names the department if there's just one. The table says so when it has more departments than fit.
- A result that rests on one or two counted answers is marked as thin, in the spreadsheet too. Where a department has none, the spreadsheet says "unknown" for whether it can live without the feature.
- A department's turnout is how many of its people have any answer in that round, even one that's set aside, out of its headcount. Everyone counts in their own department, or the one that they were in at closing, even if all their answers were left behind in another.
- Each feature is compared with the latest earlier round in which it had a counted answer. Features and departments are matched by what they are, and not by name.
- From the second round on, "What changed" has a line for each feature and department whose leading readings differ, ties included, or whose "can't live without" does. There's none if either side has no counted answer. Lines go in the order that features were listed, and then by department name.
- Such a line is thin if either side is. It's marked as reworded if the two rounds' wordings differ, so not if a rewording was undone. Apart from that mark, a side says if some of its own round's answers were to an earlier wording. Its two tiles are equally wide, and their marks are shown whole, on a phone too.
