# Sweet Spot

A quiz that the class writes. Students hand in multiple-choice questions on a topic, the teacher approves them or sends them back, and everyone answers the ones that others wrote. When the teacher closes the round, each student gets one score for answering and one for writing. A question earns its author 3 points if between a third and two thirds of its respondents got it right, and 1 otherwise. The teacher can void a faulty question, and download a gradebook. NOTES.md has all the rules.

## Starting it
With Node 22.15 or later:

    ADMIN_EMAIL=you@example.com ADMIN_PASSWORD=a-long-password stet run --watch

Open http://127.0.0.1:8081, sign in with those, and create a class. Students create their own accounts and enter the class's code, and you let them in. Mail, such as the code that confirms an address, is printed in the terminal. The server starts without those two settings too, but nobody can teach until there's an admin. Admins make others teachers on the People screen, and can demote or disable each other.

## What's proved
`stet prove --thorough` shows these, taking Stet's store and sign-in on trust.

- **No change to the saved data breaks these rules** (src/rules.stet). Nobody answers their own question. Students answer only for themselves, and only approved questions in their class's open quiz. Only its author writes a question or its key, and never while it's approved or once the quiz has opened. Nobody adds a question beyond the round's limit. Only the class's teacher lets students in, decides on questions or moves a round on, and a round never goes back.
- **A saved key can be read only for its author, the class's teacher, or the class's students after closing.** Other people's answers can be read only for the last two (src/access.stet).
- **The scoring follows the rules, given a round's questions and answers** (src/scoring.stet). Answering is out of the approved questions that others wrote. Writing pays 3 points in the sweet spot and 1 outside it. A voided question leaves every score as if it had never been written.

## What's only tested
`stet test --thorough --scripts` covers the rest.

- Gathering the right questions and answers to score, and adding up the gradebook.
- That calls which should work do, and save what was sent, including through races, lost replies and crashes.
- That classes are kept apart, and that replies don't give a student a question's author, a classmate's answers or scores, or before closing, a key or the reason for voiding someone else's question.
- Everything that the page shows.
- A round of 36 students and 180 questions on the built server, scored again by a separate script.

Nothing stops students from telling each other their keys. In a very small class, the counts shown after closing can give away how someone answered.

## The code
src/ is the server: start at state.stet, rules.stet and access.stet. site/ is the page, and share/ has what both use. The page uses Stet's look, icons, dialogs, tabs, toasts and data tables. The lists of people are the look's plain lists and not data tables, since a row is only a person and their buttons. The plot of where questions landed is drawn by hand, as there's no part for charts.

## Putting it online
For a hosting service, run `stet release --verify --target x86_64-linux-gnu` and then `stet deploy docker`, which adds a Dockerfile and out/backup. Ship everything in out/, and give it these settings. `stet doc DEPLOY BACKUPS` has the rest.
- HOST=0.0.0.0 serves other machines, and PORT is 8080 by default. HOSTS lists the names that people call it by, separated by commas, such as notes.example.com or a router's nas.lan or nas.fritz.box. The server refuses any other, apart from an address or a local name such as localhost.
- STET_BEHIND_PROXY=https says that a proxy in front of it handles TLS. With no proxy, as on a local network, set it to `none`. Passwords and cookies then travel unencrypted.
- DATA is the folder that it saves in, which has to be on a disk that lasts. After the first start, set DATA_THERE=1, so that it won't start empty if that disk is missing. Back it up with `out/backup --from FOLDER --to NEW_FOLDER`, and never with cp.
- ADMIN_EMAIL and ADMIN_PASSWORD add an admin. Use an address that's yours, since its mail can reset the password. If no admin can sign in, a new address adds another.
- SMTP is the mail relay's HOST:PORT, and SMTP_LOGIN is user:password@HOST if it needs a login. MAIL_FROM is the sender's address, and SITE_URL is where a mail's links lead.
