# Notes

## Open questions about the spec
This has an answer for today, which the owner may want to change.

- **May one of a pair that already shares a name be respelled,** as from "Dev  Ops" to "Dev  ops" while "Dev Ops" is listed? No, since that's renaming it to another's name. It can keep its name exactly, or take one that's free.

## Questions that the owner has settled
- **Answers aren't anonymous.** No screen puts a name to an answer, but small departments are shown, since finding their needs is the point. A lead may be able to tell who said what in one. In a department of any size they can also watch the figures change as someone answers, or see someone's comments change department when that person moves. Engineers are told so.
- **Anyone with an address may join,** even someone who has already joined with another. The platform team and leads may answer too, once they've chosen a department.
- **Only leads see results.** The rest of the team sees how many have answered each feature.
- **Someone who is disabled still counts,** and so do their answers, since disabling mustn't be a way to take back what a person said. They stay in their department's headcount and in how many could have answered. Nobody else can move them, so that department can't be deleted.
- **A department can't live without a feature** when its people who'd be unhappy without it (necessity and both, added together) outnumber those of each other reading. So a department whose need is split between necessity and both isn't overlooked, even if "irrelevant" leads.
- **Pairs are read by the usual Kano table,** so the three that prefer life without a feature are all "unwanted".

| With it ↓, without it → | Pleased | Indifferent | Unhappy |
|-|-|-|-|
| **Pleased** | set aside | delight | both |
| **Indifferent** | unwanted | irrelevant | necessity |
| **Unhappy** | unwanted | unwanted | set aside |

## Rules that must always hold
Who may see and do what:
- A visitor sees no feature, department, answer or result.
- An **engineer** sees the features, the departments, the decisions and their own answers. They choose their own department.
- The **platform team** also lists features and departments. Nobody else changes those.
- A **platform lead** also sees the results, and decides what happens to each feature. Nobody else does either.
- Nobody is shown who gave an answer that isn't their own.
- Only its author and the leads can learn what an answer says, even by guessing.

Names and saved data:
- No addition or renaming makes two departments, or two features, share a name.
- Everything that's already saved still opens, with the same results.

Answers:
- Only I can give, change or withdraw my answer. Not even a lead can, by deleting its feature or its department.
- Both halves of my answer are saved together, or neither is.
- I have at most one answer for each feature.
- An answer is saved in its author's department. When I change department, my answers on open features move with me, and nothing else about them changes.
- Once a feature is decided, its decision, its wording and its answers stay as they were, unless a lead reopens it. So those answers stay where they were counted, even if their authors move.
- If my answer counts in a department that isn't mine, I'm told which.

Results:
- Pleased both ways or unhappy both ways is set aside as contradictory, and never affects a leading reading.
- Every other pair counts in exactly one category, and in exactly one department.
- A department's leading reading is the commonest among its counted answers. A tie is shown as a tie.
- A feature that only one department can't live without is pointed out, however small that department is.

## Other rules that a user would notice
- A contradictory pair can be saved. Its author is warned first.
- An answer that I've begun is back in its form after a reload, whether I used the number keys, clicks or both. Nothing is saved until I save.
- An answer may have a comment, which leads read beside its department and its reading.
- An answer is refused if its feature has been reworded since I read it. Answers that were already saved still count, and their authors and the leads are told of the rewording wherever those answers are shown, even after a decision.
- A reopening moves no answer. One that was left behind stays in its old department until its author saves it again or next chooses a department.
- Wherever I'm shown such an answer of mine, open or decided, it's marked "Counted in Web", by that department's present name. The form adds "Save again to count it in Data." Nobody else sees the mark.
- A decision is refused if the wording, or the departments that can't live without the feature, have changed since the lead looked.
- A feature can be deleted only while it's open and has no answers. A department can be deleted only while it has no people and no answers.
- Names are compared without U+200B, U+2060, U+FEFF and U+00AD, and with each run of white space, no-break spaces included, as one space. Capitals, spaces at the ends and how an accent was typed make no difference either.
- Two features or departments that were saved with the same name stay apart, each with its own people and answers. Either can be renamed, and a change that leaves its name alone is accepted.
- A result that rests on one or two counted answers is marked as thin, in the spreadsheet too. Where a department has none, the spreadsheet says "unknown" for whether it can live without the feature.
