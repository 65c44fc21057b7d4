# Sweet Spot

Sweet Spot is a web app in which a class writes its own quiz. Students hand in multiple-choice questions on a topic, the teacher approves them or sends them back, and everyone answers the ones that others wrote. When the teacher closes the round, each student gets one score for answering and one for writing. A question earns its author 3 points if between a third and two thirds of its respondents got it right, and 1 otherwise, so it pays to write one that's neither obvious nor impossible.

The teacher can excuse a student from a round, and void a faulty question or correct its key. After closing, students can challenge a question. A gradebook adds up the closed rounds, and can be downloaded as a spreadsheet. NOTES.md has the exact rules.

## Playing a round
With Stet and Node 22.15 or later, start the server from this folder, and open http://127.0.0.1:8081.

    ADMIN_EMAIL=you@example.com ADMIN_PASSWORD=a-long-password stet run --watch

That makes you an admin, who can teach, and who makes others teachers on the People screen. In this example you also play three students, so press **Sign out** whenever you change places.

1. Sign in as you@example.com, and create a class named Biology. Note the code that it shows.
2. Press **New round**, give it the topic Cells and 1 question from each student, and press **Start round**.
3. Press **Create an account**, and join as Ann, with ann@example.com and the same password. The mail with her code is printed in the terminal. Once she's in, enter the class's code and press **Ask to join**. Do the same for Ben and Cy.
4. As the teacher, open Biology's **Students** tab, and press **Let in** beside each of them.
5. As Ann, open Cells and ask "What makes ATP?", with the choices Mitochondrion and Nucleus. Select the circle beside Mitochondrion, and press **Hand in**.
6. As the teacher, open Cells, press **Approve** and then **Open the quiz**, and confirm.
7. As Ben, open Cells and pick Mitochondrion. As Cy, pick Nucleus.
8. As the teacher, open Cells, press **Close the round**, and confirm. You then see these scores.

| Student | Answering | Writing |
|-|-|-|
| Ann | 0 of 0 | 3 of 3 |
| Ben | 1 of 1 | 0 of 3 |
| Cy | 0 of 1 | 0 of 3 |

Half of those who answered Ann's question got it right, so it earned her 3 points, and there was no other for her to answer. Ben and Cy each get 0 of 3 for the question that they never wrote.

## Limits
- A round asks each student for 1 to 5 questions. A question has 2 to 6 choices, one of which its author marks as right, and may have an explanation.
- There are no deadlines. The teacher opens the quiz and closes the round by hand. Who is excused can't be changed once it has closed.
- The teacher lets each student in by their address, which is all that keeps out a second account with which an author could answer their own question. An address can imitate another with letters from a different alphabet.
- Nobody takes over a class. If its teacher is disabled or made a student, it waits until their account or role is restored.
- Any teacher can disable or enable any student, and admins can demote or disable each other.
- A session ends after 30 minutes in which its owner has done nothing. Closing the browser doesn't sign anyone out, so on a shared computer, sign out when you finish.
- Two choices are refused if they differ only in spacing or in invisible characters. Other lookalikes are for the teacher to notice.
- Closing a dialog discards its typing.
- The counts after closing are always shown, and can give away how someone answered if few answered or all agreed. In them, an excused student looks like one who skipped.
- The teacher's reasons and replies are shown as written, so they can give away an author or a challenger. The forms for correcting and keeping a key warn of that.
- The teacher's screens aren't safe to show to the class. Even the progress table shows whose question has just been voided.
- Nothing stops students from telling each other their keys, and nothing checks whether the time that a reply takes gives anything away.
- Questions that the first release saved have ids that show when they were handed in, and stay in that order.

## What's proved
`stet prove --thorough` proves the following of the server. The proofs take Stet's store and sign-in on trust, and say nothing of a call that stops on an internal error.

**No change to the saved data breaks the rules about who may do what, and when** (src/rules.stet, src/invariants.stet). Nobody answers their own question, answers for someone else, or hands in more than was asked for. Only its author writes a question, and never while it's approved or once the quiz has opened. Only the class's teacher lets students in, decides on questions, corrects keys, settles challenges, excuses students and moves a round on. A round never goes back, and a settled challenge never changes. These rules are checked again at each save, and a new release won't start on rows that break src/invariants.stet.

**The scores that the server sends follow rules 7 to 12 of NOTES.md** (src/fair_scores.stet, src/closed_rounds.stet). So a voided question drops out, an excused student's answers don't count, and nobody gets over full marks. The teacher gets every student's row, and a student gets only their own, after closing. The results have each question's right choices and true counts of picks, and the gradebook's totals are the sums of the closed rounds.

**Replies don't give secrets away** (src/privacy.stet). Until a round closes, a student learns nothing of a classmate's key, explanation, answers or excuse, or of any correction, and someone outside the class never does. Only the teacher ever learns of someone else's challenge. That covers the replies and refusals of every query about classes and rounds, and of every call that changes a question, answer, challenge or excuse, apart from deleting a round. Saved keys, corrections and answers are opened only by src/access.stet and the checks on saved data, though new code could misuse that file.

**The main calls work whenever the rules allow them.** Those are answering, voiding, correcting, keeping a key, challenging, excusing, closing, and asking for the quiz or its results. The class answers the wording that the author saved and the teacher approved. A ruling settles all of its question's open challenges and no others, and correcting or keeping is refused if those or the right choices have changed since the teacher looked.

## What's only tested
`stet test --thorough --scripts` runs the tests, which need Chromium. They play generated rounds against a plain model, a round of 36 students and 180 questions on the built server, and the example above. These things are tested and not proved:

- Everything that the page does is only tested. That includes picking an answer, keeping an open gradebook and its download up to date, and drawing names.
- So are accounts, invitations and the ending of sessions. That only a teacher sets someone else's name is checked at each save.
- So are the other secrets. No reply gives a student a classmate's address, who wrote a question or when, or why it was sent back, or until closing, why it was voided. After closing, no reply says who gave which answer or who was excused. The calls that test/secrecy_proofs.py lists give nothing away, and no call copies a secret to where the class can read it.
- So are the other calls, even through races, lost replies and crashes. That includes keeping classes apart, refusing twin choices, shuffling the quiz, ordering names, listing challenges, showing the reason for voiding, and passing a new question or challenge to the step that saves it.
- So is opening the data that earlier releases saved.

## The code
src/ is the server, where you should start at state.stet, rules.stet and access.stet. site/ is the page, share/ has what both use, and AGENTS.md says how to work on them.

The page uses Stet's look, icons, dialogs, tabs, toasts and data tables. The lists of people and challenges aren't data tables, since a row is only a person and their buttons, or a paragraph beside its question. The question before removing a student is a dialog of its own, since the ready-made one can't draw a name apart. The plot of questions is drawn by hand, as there's no part for charts.

## Putting it online
For a hosting service, run `stet release --verify --target x86_64-linux-gnu` and then `stet deploy docker`, which adds a Dockerfile and out/backup. Ship everything in out/, and give it these settings. `stet doc DEPLOY BACKUPS` has the rest.
- HOST=0.0.0.0 serves other machines, and PORT is 8080 by default. HOSTS lists the names that people call it by, separated by commas, such as notes.example.com or a router's nas.lan or nas.fritz.box. The server refuses any other, apart from an address or a local name such as localhost.
- STET_BEHIND_PROXY=https says that a proxy in front of it handles TLS. With no proxy, as on a local network, set it to `none`. Passwords and cookies then travel unencrypted.
- DATA is the folder that it saves in, which has to be on a disk that lasts. After the first start, set DATA_THERE=1, so that it won't start empty if that disk is missing. Back it up with `out/backup --from FOLDER --to NEW_FOLDER`, and never with cp.
- ADMIN_EMAIL and ADMIN_PASSWORD add an admin. Use an address that's yours, since its mail can reset the password. If no admin can sign in, a new address adds another.
- On a shared machine, set STET_MEMORY, as in STET_MEMORY=256M. Otherwise one student who keeps repeating a large save can make the server take hundreds of megabytes more each minute.
- SMTP is the mail relay's HOST:PORT, and SMTP_LOGIN is user:password@HOST if it needs a login. MAIL_FROM is the sender's address, and SITE_URL is where a mail's links lead.

Back up before you upgrade, since no earlier release can open the data afterward. If the old one's gradebook had no addresses, and an admin was disabled or demoted in the week before, also delete any invitations that you don't want on the People screen, since that release didn't end them.
