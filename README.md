# Missed If It Were Gone

A web app for a platform team that wants to know which of its tools are necessities and which are pleasant extras. Engineers say how they'd feel with each feature and without it, and each pair is read as a necessity, a delight, both, unwanted or irrelevant. The platform lead sees each department's leading reading, and the features that only one department can't live without. They then publish what the team will keep, build or retire. From Results, a lead can close the round and ask everyone afresh, and then see what changed. Anyone who has second thoughts can withdraw all their answers on the current round's open features at once, from Your account.

    ADMIN_EMAIL=you@example.com ADMIN_PASSWORD=a-long-password stet run --watch

Open http://127.0.0.1:8081 and sign in with those, as the platform lead. Add departments and features, and then create an account in another browser to answer as an engineer. `stet run` prints the mail that it would send. It needs Node 22.15 or later, as do the tests, and those that open Results or measure a screen need Chromium.

    stet prove             # proves the claims
    stet test --scripts    # runs the tests, and opens the built server's page in Chromium
    stet accept            # records the stored types, after they change
    stet release           # writes the server, with the page in it, to out/

NOTES.md has the rules, and the owner's answers to what the brief left open. In the code, start with share/readings.stet and share/tally.stet, which read and count answers, then src/state.stet for the rules about saved data and src/access.stet for who sees what. Answers are saved under their round and never leave it, and src/rounds.stet closes a round by keeping a copy of its features, departments and turnout. The other files in src/ export what the screens in site/src/ call.

## What's proved
The proofs take Stet's store on trust, and its word for who is calling and what their role is. They're about calls that return, so they don't rule out a panic, which would save nothing. They stop at the server and at the counting that the page shares with it. That the page sends what you saw and chose, and shows what it's sent, is only tested.

For every call that changes saved data, including any that's added later (src/state.stet):
- Only you can give, change or withdraw your answer, or choose your department.
- The server keeps a count of your edits, by which "Withdraw all my answers" tells whether you've made one since it asked. It goes up whenever you give, change or withdraw an answer, never falls, and isn't changed by anyone else. That saving an answer again, unchanged, also counts is only tested.
- An answer is saved in its author's department. When they move, their answers on the current round's open features go with them, otherwise unchanged. Those on decided features stay behind.
- Only the platform team changes features and departments, and only a lead decides or reopens a feature, or renames or starts a round.
- No feature or department is given a name that another has, and no round is given a closed round's. Which spellings count as the same name is only tested.
- A decided feature's decision, wording and answers don't change until it's reopened.
- A feature gets a new revision number just when it's reworded. The "Reworded since" marks go by that number.
- A feature or a department isn't deleted while it has an answer in the current round, nor a department while it has people. A closed round keeps its own copy of those that its answers need.
- A round closes just when the next starts. After that, nothing changes its answers, or the name, features, departments and turnout that it kept.
- A decision belongs to the round in which it's made, and people are only left out of the headcounts as a round starts.

For the calls that change saved data today:
- Saving an answer saves what was sent, as an answer to the current wording in the round that it was meant for, and touches no other answer. It's accepted just when that round is current, its author has a department, the feature is open and worded as they saw it, and the form is filled in and up to date.
- Withdrawing removes the answer that its author saw, if the feature is open, and no other. It's refused if it was meant for another round.
- "Withdraw all my answers" removes every answer of yours on the current round's open features and says how many, or else removes none. It touches no other answer, and leaves your name and department alone. It's accepted just when those are the answers that you agreed to, in the same round, and your count of edits hasn't changed.
- Choosing a department that exists is always accepted, and does nothing to the answers but move the chooser's open ones.
- A lead's decision on an open feature is saved as it was sent. It's accepted just when their page had the current round, the current wording, and the current list of departments that can't live without the feature.
- Reopening removes only the decision that the lead saw. A feature that an earlier round decided joins the current one, with no answers.
- Starting a round is accepted just when a lead meant to close the current one, that has an answer, and the new name is no round's. The closed round keeps the features, departments and turnout that it had at that moment. The new one has every open feature, and no answers.

For the queries that send you your own answers:
- An answer is marked "Counted in" a department just when that isn't your own, by the name that it has in the answer's round. That the list has every feature, with its saved wording, its decision and your answer from the right round, is only tested.
- The form's quote is your latest answer from an earlier round, if you have one, and is marked just when the feature has been reworded since.
- What you're offered to withdraw is each of your answers on the current round's open features, once.

For the results that the server sends for any round, against src/figures.stet:
- A lead gets them, and nobody else does. They have just that round's features and departments, as it has them.
- Each count of a reading, of what's set aside or of answers to an earlier wording is that of the round's saved answers. The departments' counts add up to the overall ones.
- The list that a lead's decision is checked against has just the departments that can't live without the feature.
- The comments are just the saved ones that aren't blank. They're sorted by what they show, so their order doesn't say who wrote which.
- A department's turnout counts its people who aren't left out, and those of them who have any answer in the round. A closed round's is the one that it kept. Who is left out is only tested.
- A feature is compared with the latest earlier round that counted an answer about it.
- Given a feature's results in two rounds, a department gets a line in "What changed" just when it has counted answers in both, and its leading readings or its "can't live without" differ. The line has both rounds' figures, and the right "Thin" and "Reworded" marks. The warning "Some answers were to an earlier wording" is only tested, and so are gathering every feature's lines into one list, and their order.

For the functions in share/ that read and count, which the page uses too:
- Pleased both ways and unhappy both ways are set aside, and every other pair counts in exactly one category.
- The leading readings are those with the most answers, including all that tie.
- A department is said to be unable to live without a feature just when its answers of necessity and both, added together, outnumber each other reading. So it always is if most of its counted answers are unhappy without it, and never if none is.
- One department is singled out just when it's the only such department.
- A result is thin just when it has one or two counted answers, and a share is rounded to the nearest percent.

For what an answer says (src/privacy.stet):
- Anyone but its author or a lead gets the same reply from the server, whatever it says and whichever round it's in. That's proved for reading answers, features, departments, rounds and results. It's also proved for saving, withdrawing one answer or all, moving, deleting a feature or a department, deciding and starting a round, refusals included.
- Other calls, and what several calls in a row might reveal, aren't covered. Nor is timing, and it isn't hidden that someone has answered.

The compiler also checks that a saved answer has both halves, and that only two functions can read what it says: one for its author, and one for a lead. Only `answers.save` can put a reply into the form in which it's saved, so no other call can compare a guess with a saved answer. A call could still tell whether two saved answers by one author are equal. That's ruled out for the calls listed above, and only tested for the rest.

## What's checked as it runs
- The rules in src/state.stet, again, at each change. A release that changes the invariants there also checks them on the saved rows before it starts.
- That only the platform team sets someone else's name, and that text isn't too long. These aren't proved.

## What's only tested
- Accounts, and who may give out roles.
- That the team's valid changes and a lead's reopenings and renamings are accepted, and that the team's are saved as they were sent.
- Which spellings count as the same name, and that pairs which were saved with the same name still open and can be edited. Look-alike letters from other alphabets aren't caught, so "Web" can be listed again with a Cyrillic "е".
- That data from before there were rounds opens as Round 1. src/year.tests takes such data through four rounds.
- That those who are disabled as a round starts are the ones left out of it, until they're enabled.
- The list of my own answers and its "reworded" marks, the team's counts, and the names and order of rounds and departments. Generated actions compare most of these, and every round's results, with a plain model in src/model.tests.
- The rest of who sees what. Tests call every export as each role and as a visitor. They also compare replies in two worlds, to show that no export tells a colleague what an answer says or confirms a guess at any of the nine pairs, and that a lead isn't told who in a department gave it. Answers aren't anonymous, though: a lead may work out who said what in a small department, or by watching the results as someone answers, moves or withdraws. Whoever runs the server can read them, even once they're withdrawn.
- Screens that are out of date, people acting at once, lost replies, crashes and restarts. Each race is tried in only about ten orders.
- Everything on the page, whose figures, chart and spreadsheet are compared with ones worked out by hand. That includes showing the marks for thin and reworded results, "Same again", the questions and reasons given for withdrawing everything, the fit of the tiles in "What changed" from 320 to 1920 wide, and that a closed round's screens don't change. src/screens.tests goes through every screen in the navigation, for its links, its warnings of a rewording, and its "Counted in" marks.
- That a begun answer comes back whole after a reload or Back, and that the form says when the saved one has changed before a save replaces it. The server is only proved to refuse a save that names an out-of-date answer, and it's the page that chooses which to name. Generated edits, reloads and changes on another device test that, in src/begun.tests and src/answers.tests.
- That a lead can read each department's leading reading and see whose it is. src/widths.tests looks for the tiles' names at about 200 widths from 320 to 1920, and scrolls to every tile at eight widths with the longest names, in Chromium alone.

Results are worked out afresh for each request. Measured once by hand, that took about 20 ms for 60,000 answers on 200 features in 50 departments, and 40 ms when they were compared with a round of as many. Starting a round took 10 ms. Withdrawing all of someone's answers took 4 ms for 200, and 200 ms for 20,000.

## Stet's parts
The page uses the starter's look, data_table, dialog, menus, toasts, shortcuts, drafts, avatar and icons. The grid of nine pairs is a plain table, since it's a fixed legend with nothing to sort or search. Departments are picked with buttons and not a combobox, since a newcomer should see them all. The round picker is a plain select, since rounds are few. data_table doesn't say when columns are out of sight, so the results table measures that itself. There's no part for charts, so the bars are drawn with CSS.

## Putting it online
Stet's pages are experimental. Anyone who can reach the server can join, with a code that's mailed to them, and someone with two addresses can answer twice. So keep it on the company's network, or set `anyone_may_join` to false in share/joining.stet and invite people.

For a hosting service, run `stet release --verify --target x86_64-linux-gnu` and then `stet deploy docker`, which adds a Dockerfile and out/backup. Ship everything in out/, and give it these settings. `stet doc DEPLOY BACKUPS` has the rest.
- HOST=0.0.0.0 serves other machines, and PORT is 8080 by default. HOSTS lists the names that people call it by, separated by commas, such as notes.example.com or a router's nas.lan or nas.fritz.box. The server refuses any other, apart from an address or a local name such as localhost.
- STET_BEHIND_PROXY=https says that a proxy in front of it handles TLS. With no proxy, as on a local network, set it to `none`. Passwords and cookies then travel unencrypted.
- DATA is the folder that it saves in, which has to be on a disk that lasts. After the first start, set DATA_THERE=1, so that it won't start empty if that disk is missing. Back it up with `out/backup --from FOLDER --to NEW_FOLDER`, and never with cp.
- Back the data up before you upgrade. A release from before there were rounds won't start on data that this one has opened, and one from before "Withdraw all my answers" won't once anyone has saved or withdrawn an answer.
- ADMIN_EMAIL and ADMIN_PASSWORD add a platform lead. Use an address that's yours, since its mail can reset the password. If no lead can sign in, a new address adds another. Leads give out roles, and can demote or disable each other.
- SMTP is the mail relay's HOST:PORT, and SMTP_LOGIN is user:password@HOST if it needs a login. MAIL_FROM is the sender's address, and SITE_URL is where a mail's links lead.
