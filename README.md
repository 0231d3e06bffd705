# Missed If It Were Gone

A web app for a platform team that wants to know which of its tools are necessities and which are pleasant extras. Engineers say how they'd feel with each feature and without it, and each pair is read as a necessity, a delight, both, unwanted or irrelevant. The platform lead sees each department's leading reading, and the features that only one department can't live without. They then publish what the team will keep, build or retire.

    ADMIN_EMAIL=you@example.com ADMIN_PASSWORD=a-long-password stet run --watch

Open http://127.0.0.1:8081 and sign in with those, as the platform lead. Add departments and features, and then create an account in another browser to answer as an engineer. `stet run` prints the mail that it would send. It needs Node 22.15 or later, as do the tests, and two of those need Chromium.

    stet prove             # proves the claims
    stet test --scripts    # runs the tests, and opens the built server's page in Chromium
    stet accept            # records the stored types, after they change
    stet release           # writes the server, with the page in it, to out/

NOTES.md has the rules, and the questions that the brief left open. In the code, start with share/readings.stet and share/tally.stet, which read and count answers, then src/state.stet for the rules about saved data and src/access.stet for who sees what. The other files in src/ export what the screens in site/src/ call.

## What's proved
For every mutation, taking Stet's store on trust:
- Only you can give, change or withdraw your answer, or choose your department.
- Only the platform team changes features and departments, and only a lead decides or reopens a feature.
- A decided feature's wording and answers don't change until it's reopened.
- A feature that has answers isn't deleted, and nor is a department that has people or answers.

For the functions that count, given any answers:
- Pleased both ways and unhappy both ways are set aside, and every other pair counts in exactly one category.
- A department's count of each reading is that of its own answers.
- The leading readings are those with the most answers, including all that tie.
- A department is said to be unable to live without a feature just when NOTES.md says so. That's always if most of its counted answers are unhappy without it, and never if none is.
- One department is singled out just when it's the only such department.

The compiler also checks that a saved answer has both halves, and that only two functions can look inside one. One reads the user's own, and the other takes a check that a lead passes.

## What's only tested
- That the answer that's saved is the one that was sent, and that the counting functions are given every saved answer.
- Who sees what. Tests call every export as each role, and compare replies in two worlds to show that colleagues learn nothing of what an answer says, and that a lead isn't told who in a department gave it. Answers aren't anonymous, though: a lead may work out who said what in a small department or by watching the totals change, and whoever runs the server can read them.
- Screens that are out of date, people acting at once, lost replies, crashes and restarts.
- Everything on the page, whose figures, chart and spreadsheet are compared with ones worked out by hand.

Results are worked out afresh for each request. Measured once by hand, that took about 40 ms for 20,000 answers on 200 features in 20 departments.

## Stet's parts
The page uses the starter's look, data_table, dialog, menus, toasts, shortcuts, avatar and icons. The grid of nine pairs is a plain table, since it's a fixed legend with nothing to sort or search. Departments are picked with buttons and not a combobox, since a newcomer should see them all. There's no part for charts, so the bars are drawn with CSS.

## Putting it online
Stet's pages are experimental. Anyone who can reach the server can join, with a code that's mailed to them, and someone with two addresses can answer twice. So keep it on the company's network, or set `anyone_may_join` to false in share/joining.stet and invite people.

For a hosting service, run `stet release --verify --target x86_64-linux-gnu` and then `stet deploy docker`, which adds a Dockerfile and out/backup. Ship everything in out/, and give it these settings. `stet doc DEPLOY BACKUPS` has the rest.
- HOST=0.0.0.0 serves other machines, and PORT is 8080 by default. HOSTS lists the names that people call it by, separated by commas, such as notes.example.com or a router's nas.lan or nas.fritz.box. The server refuses any other, apart from an address or a local name such as localhost.
- STET_BEHIND_PROXY=https says that a proxy in front of it handles TLS. With no proxy, as on a local network, set it to `none`. Passwords and cookies then travel unencrypted.
- DATA is the folder that it saves in, which has to be on a disk that lasts. After the first start, set DATA_THERE=1, so that it won't start empty if that disk is missing. Back it up with `out/backup --from FOLDER --to NEW_FOLDER`, and never with cp.
- ADMIN_EMAIL and ADMIN_PASSWORD add a platform lead. Use an address that's yours, since its mail can reset the password. If no lead can sign in, a new address adds another. Leads give out roles, and can demote or disable each other.
- SMTP is the mail relay's HOST:PORT, and SMTP_LOGIN is user:password@HOST if it needs a login. MAIL_FROM is the sender's address, and SITE_URL is where a mail's links lead.
