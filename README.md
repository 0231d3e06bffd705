# Missed If It Were Gone

This web app tells a platform team which of its tools are necessities, and which are pleasant extras. The team lists features that it might keep or add. Engineers say how they'd feel with each one and without it, and the app reads each pair of answers by the usual Kano table.

| With it ↓, without it → | Pleased | Indifferent | Unhappy |
|-|-|-|-|
| **Pleased** | set aside | delight | both |
| **Indifferent** | unwanted | irrelevant | necessity |
| **Unhappy** | unwanted | unwanted | set aside |

A department can't live without a feature when its answers of necessity and both, added together, outnumber each other reading. The platform lead sees each department's leading reading, and the features that only one department can't live without. They publish what the team will keep, build or retire. Later they can start a new round, and see what changed.

## Try it
You need Stet, and Node 22.15 or later. Start the server in this folder, where it saves to data/.

    ADMIN_EMAIL=lead@example.com ADMIN_PASSWORD=a-long-password stet run

1. Once it says that it's listening, open http://127.0.0.1:8080 and sign in with that address and password. You're the platform lead.
2. In Departments, add "Web" and "Data".
3. In Features, press "List a feature", name it "Build cache", and press "List it".
4. Open the same address in a private window, press "Create an account", and join as Ann, with ann@example.com and a password of your own. No mail is sent, so copy her code from the server's output, under "Your code to join".
5. Choose Web and press Start. Pick Indifferent with it and Unhappy without it, and press "Save and continue".
6. Sign out, and join in the same way as Di, with di@example.com. Choose Data, and answer Pleased with it and Indifferent without it.
7. In the lead's window, open Results. Build cache is under "Only one department can't live without these", with these words:

> 1 of 1 in Web would be unhappy without it, and 0 of 1 elsewhere. That's a thin result.

## Privacy and limits
Answers aren't anonymous. No screen puts a name to one, but a lead may work out who said what in a small department, or by watching the results as someone answers, moves or withdraws. Engineers are told so. Whoever runs the server can read the answers, even once they're withdrawn. "Withdraw all my answers" only reaches the current round's open features, and it leaves a begun answer on its device, which may hold a copy of the withdrawn comment.

- Turnout leaves out those who haven't chosen a department.
- A feature whose answers are all in earlier rounds can be deleted, and isn't compared with them if it's listed again.
- A reload puts a begun answer back under a new wording, with no warning of the rewording.
- Look-alike letters from other alphabets aren't caught in names, so "Web" can be listed again with a Cyrillic "е".

## What's proved
These hold for every call that changes saved data, including any that's added later.
- Only you can give, change or withdraw your answer, or choose your department. An answer is saved in your department, and those on the current round's open features move with you.
- Only the platform team changes features and departments. Only a lead decides or reopens a feature, or renames or starts a round.
- A decided feature and its answers don't change until it's reopened, and a closed round never changes.
- No feature or department is given another's name, and no round is given a closed round's.
- A feature or a department isn't deleted while it has an answer in the current round, nor a department while it has people.

These hold for today's calls.
- Saving or withdrawing an answer does just what you asked, and touches no other. "Withdraw all my answers" removes all those that you agreed to, or none.
- An answer, a decision or "Withdraw all my answers" is refused if what it was sent about is out of date. A valid one that's up to date is accepted.
- A round closes with the features, departments and turnout that it had at that moment. The next has every open feature, and no answers.
- Pleased both ways and unhappy both ways are set aside, and every other pair counts in exactly one category.
- Only a lead gets the results. Their counts, comments and turnout are those of the saved answers, and the order of the comments doesn't say who wrote which. The leading readings, who can't live without a feature and which results are thin all follow from those counts.
- A feature is compared with the latest earlier round that counted an answer about it. Given those two results, just the departments that changed get a line in "What changed".
- An answer of yours is marked "Counted in" just when it counts in another department, and the form is sent your latest answer from an earlier round.
- Anyone but its author or a lead gets the same reply from the server, whatever an answer says. That covers reading answers, features, departments, rounds and results. It also covers saving, withdrawing, moving, deleting, deciding and starting a round, refusals included.

The proofs have limits.
- They take Stet's store on trust, and its word for who is calling and in what role. They're about calls that return, so they don't rule out a panic, which would save nothing.
- They stop at the server, and at the counting that the page shares with it.
- The proof of privacy doesn't cover other calls, timing, or what several calls in a row might reveal. It isn't hidden that someone has answered.
- The compiler checks that a saved answer has both halves, that only two functions can read it, for its author and for a lead, and that no call but saving can compare it with a guess. A call could still tell whether two answers by one author are equal. That's ruled out for the calls that the proof covers, and only tested for the rest.

The rules about saved data are also checked at each change, and a release that changes the invariants in src/state.stet checks them on the saved rows before it starts. Two rules are checked and not proved: only the team sets someone else's name, and text isn't too long.

## What's only tested
- **The page** is only tested, including that it sends what you saw and chose, and shows what it's sent. Its figures, chart and spreadsheet are compared with ones worked out by hand. Its fit is measured at a sample of widths from 320 to 1920, in Chromium alone.
- **Begun answers** are put through generated edits, reloads and changes on another device. The server is proved to refuse a save that names an out-of-date answer, but it's the page that chooses which to name.
- **Accounts, roles and the rest of who sees what** are tested by making every call as each role and as a visitor. Tests also check that no call confirms a colleague's guess at an answer, and that a lead isn't told who gave one.
- **Some changes** are only tested: that the team's valid changes are accepted and saved as they were sent, that a lead's reopenings and renamings are accepted, and that saving an answer unchanged makes "Withdraw all my answers" out of date. So are which spellings count as the same name, and which disabled people are left out of a round's turnout.
- **Some lists** are only tested: your own answers with their "reworded" marks, the team's counts, and the names and order of rounds and departments. So are gathering and ordering the lines of "What changed", and their warning that some answers were to an earlier wording. Generated actions compare most of these with a plain model.
- **Older data** is tested to open, from before there were rounds or with names that now count as the same.
- **Out-of-date screens, people acting at once, lost replies, crashes and restarts** are simulated. Each race is tried in only about ten orders.

## Working on it
AGENTS.md says where things are, and NOTES.md has the rules. Some of the tests need Chromium.

    stet prove             # proves the claims
    stet test --scripts    # runs the tests, and opens the built server's page
    stet accept            # records the stored types, after they change
    stet release           # writes the server, with the page in it, to out/

Results are worked out afresh for each request. Measured once by hand, that took about 20 ms for 60,000 answers on 200 features in 50 departments, and 40 ms when they were compared with a round of as many.

The page uses Stet's look, data_table, dialog, menus, toasts, shortcuts, drafts, avatar and icons. The grid of nine pairs is a plain table, since it has nothing to sort or search. Departments are picked with buttons and not a combobox, since a newcomer should see them all, and rounds with a plain select, since they're few. There's no part for charts, so the bars are drawn with CSS.

## Putting it online
Stet's pages are experimental. Anyone who can reach the server can join, with a code that's mailed to them, and someone with two addresses can answer twice. So keep it on the company's network, or set `anyone_may_join` to false in share/joining.stet and invite people.

For a hosting service, run `stet release --verify --target x86_64-linux-gnu` and then `stet deploy docker`, which adds a Dockerfile and out/backup. Ship everything in out/, and give it these settings. `stet doc DEPLOY BACKUPS` has the rest.
- HOST=0.0.0.0 serves other machines, and PORT is 8080 by default. HOSTS lists the names that people call it by, separated by commas, such as notes.example.com or a router's nas.lan or nas.fritz.box. The server refuses any other, apart from an address or a local name such as localhost.
- STET_BEHIND_PROXY=https says that a proxy in front of it handles TLS. With no proxy, as on a local network, set it to `none`. Passwords and cookies then travel unencrypted.
- DATA is the folder that it saves in, which has to be on a disk that lasts. After the first start, set DATA_THERE=1, so that it won't start empty if that disk is missing. Back it up with `out/backup --from FOLDER --to NEW_FOLDER`, and never with cp.
- Back the data up before you upgrade. A release from before there were rounds won't start on data that this one has opened, and one from before "Withdraw all my answers" won't once anyone has saved or withdrawn an answer.
- ADMIN_EMAIL and ADMIN_PASSWORD add a platform lead. Use an address that's yours, since its mail can reset the password. If no lead can sign in, a new address adds another. Leads give out roles, and can demote or disable each other.
- SMTP is the mail relay's HOST:PORT, and SMTP_LOGIN is user:password@HOST if it needs a login. MAIL_FROM is the sender's address, and SITE_URL is where a mail's links lead.
