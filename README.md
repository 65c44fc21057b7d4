# Sweet Spot

A quiz that the class writes. Students hand in multiple-choice questions on a topic, the teacher approves them or sends them back, and everyone answers the ones that others wrote. When the teacher closes the round, each student gets one score for answering and one for writing. A question earns its author 3 points if between a third and two thirds of its respondents got it right, and 1 otherwise. One that the round asked for and was never written is 0 of 3. Until it closes, the teacher can excuse a student from a round, which then doesn't score them. After closing, students can challenge a question. The teacher can correct its key, keep it or void the question, and can download a gradebook. NOTES.md has all the rules.

## Starting it
With Node 22.15 or later:

    ADMIN_EMAIL=you@example.com ADMIN_PASSWORD=a-long-password stet run --watch

Open http://127.0.0.1:8081, sign in with those, and create a class. Students create their own accounts and enter the class's code, and you let them in. Mail, such as the code that confirms an address, is printed in the terminal. The server starts without those two settings too, but nobody can teach until there's an admin. Admins make others teachers on the People screen, and can demote or disable each other. That ends every unaccepted invitation to be a teacher or an admin.

## Limits
- A round asks each student for 1 to 5 questions. A question has 2 to 6 choices, one of which its author marks as right, and may have an explanation.
- There are no deadlines. The teacher opens the quiz and closes the round by hand.
- The teacher lets each student in by their address, which is all that keeps out a second account with which an author could answer their own question.
- Nobody takes over a class. It waits until its teacher's role or account is restored.
- Who is excused can't be changed once a round has closed.
- A session ends after 30 minutes in which its owner has done nothing. Closing the browser doesn't sign anyone out, so on a shared computer, sign out when you finish. Otherwise whoever comes within those 30 minutes has your account.
- Any teacher can disable or enable any student.
- An address can imitate another with letters from a different alphabet.
- Two choices are refused if they differ only in spacing or in invisible characters, as NOTES.md says. Other lookalikes are for the teacher to notice.
- Closing a dialog discards its typing.
- The counts after closing are always shown. They can give away how someone answered, if few answered or all agreed. They leave out an excused student, who looks like one who skipped.
- What the teacher writes in a reason or a reply is shown as written, so it can give away an author or a challenger. The forms for correcting and keeping warn of that.
- The teacher's screens are for the teacher alone, and aren't safe to show to the class. Even the progress tab shows whose question has just been voided.

## What's proved
`stet prove --thorough` shows the rules below. They all have these gaps:
- They're about the server, and take Stet's store and sign-in on trust. The page is only tested.
- They say nothing of a call that panics, which means that it stops on an internal error.
- For a new question or challenge, they start at the step that saves it. Passing what was typed to that step is only tested.

**No change to the saved data breaks these rules** (src/rules.stet, src/invariants.stet).
- Nobody answers their own question. Students answer only for themselves, and only approved questions in their class's open quiz.
- Only its author writes a question or its key, and never while it's approved or once the quiz has opened. Each question has a key, and each key and answer is one of its question's choices.
- Nobody has more questions than the round asks for, even if that number is changed. A round that has questions isn't deleted.
- Only the class's teacher lets students in or takes them out, decides on questions, writes notes on them or moves a round on. The teacher can't join their own class.
- A round never goes back, and closes with just the students who are then in the class.
- Only the class's teacher corrects a key, and only of an approved question once the quiz has opened. A correction makes some of the choices right, but not all. It can be replaced, but never removed.
- A student challenges only in their own name, and only an approved question of a closed round that scored them. They have to be in the class still.
- Only its student withdraws a challenge, and only the teacher settles it. A settled one is never changed or removed.
- Only the class's teacher excuses a student of the class or takes an excuse back, and never once the round has closed.
- Whoever asks to join a class has an address saved, which is never changed or removed.

**The scores that the server sends follow the rules** (src/fair_scores.stet, src/results.stet).
- An answer is right if it's among the right choices of the latest correction, or is the author's key if there's no correction. A challenge alone changes no score, and no correction changes what a score is out of.
- Answering is out of the approved questions that others wrote, which are the ones in that student's quiz.
- An approved question that has answers that count earns its author 3 points if between a third and two thirds of them are right, and otherwise 1.
- Writing is out of 3 for each question that the round asked for. A question is left out of that if it was voided, was left waiting, or was approved but has no answer that counts. One that was never written, or was left sent back, is missing, and is 0 of 3.
- A voided question leaves every score as if it had never been asked for.
- Leaving a question unwritten never gives a better writing score. Nobody gets over full marks.
- A round doesn't score an excused student, and their answers are in no score or count of picks. That can change classmates' writing scores, but not their answering scores, or any score in another round.
- The teacher gets a row for each student who is in the class, or for a closed round, who was at closing. It has their saved name and address, and their scores or that they're excused. A student gets only their own row, and only after closing.
- In the results, each question has its author's wording and key, its right choices, the latest correction's reason, and how many picked each choice.
- The gradebook has each of the class's closed rounds, and its totals are their sums. An excused round adds nothing to them. Keeping an open gradebook and its download up to date is only tested.
- Once a round has closed, only voiding and correcting change its scores, and neither makes a question missing (src/closed_rounds.stet).

**Replies don't give these secrets away** (src/privacy.stet).
- Until a round closes, a student learns nothing of a classmate's key, explanation, answers or excuse, or of whether any key was corrected. Someone outside the class never does.
- Only the teacher ever learns of someone else's challenge, or of how it was settled. The class does see a correction or a voiding that comes of it.

That covers what's sent back, refusals included, by every query about classes and rounds, and by every call that changes a question, answer, challenge or excuse, apart from deleting a round. test/secrecy_proofs.py lists the other calls, and fails if a new one is neither listed nor proved. These parts of secrecy are only tested:
- That those other calls give nothing away.
- That no call by someone who may see a secret, such as the teacher, copies it to where the class can read it.
- That after closing, a student can't tell which classmate gave which answer, or who was excused.
- That no reply gives away who wrote a question or when, even to someone who challenges it, why someone else's was sent back, or why it was voided (until closing).

**Saved keys, corrections and answers are opened only through src/access.stet,** and by the checks on saved data. It gives a key only to its author, the class's teacher, and the class's students after closing. It gives corrections and other people's answers only to the last two, and a student gets no name with the answers but their own. New code could still get around that, as by passing it altered tables or testing a guess. Challenges and excuses have no such lock.

**These calls aren't refused when the rules allow them:** answering, voiding, correcting, keeping a key, challenging, excusing or taking that back, closing, and asking for the quiz or its results. Each does what was asked, though it's only tested that a voided question shows the teacher's reason. Giving one answer changes no other. Giving an excuse or taking it back changes nothing but that excuse.

**The teacher's decision settles just what it should** (src/disputes.stet). Correcting, keeping or voiding settles all of that question's open challenges, with the teacher's reason, and changes no other challenge. Correcting and keeping are refused unless the right choices and open challenges are still the ones that the teacher's page sent. A student has at most one challenge on a question.

**The class answers what the author wrote.** A new or revised question is saved as it was typed, less its blank choices, and its key is the choice that was marked. An approved question has the wording and key that the teacher saw, and the quiz has its saved prompt and choices, in their order.

## What's checked as it runs
The rules on saved data are checked again at each save. One more is only checked: that only a teacher can set someone else's name. The proofs are about this build's changes, so a new release checks src/invariants.stet on the rows that it finds, and won't start if they break it.

## What's only tested
`stet test --thorough --scripts` covers what's called only tested above, and these. It needs Chromium.

- That the other calls which should work do, and save what was sent, including through races, lost replies and crashes.
- That the teacher and each challenger are sent the right challenges, with the right names, addresses, answers and counts, and in the right order.
- How many students the teacher is told would gain or lose the mark, and what they're told has changed while they were deciding.
- That an excuse outlasts being removed and let in again, and that an excused student has no work left to do.
- That classes are kept apart in everything but keys, corrections, answers, challenges, excuses and scores, and that a teacher who is made a student loses their classes.
- That disabling or demoting an admin ends the invitations to be a teacher or an admin, and no others, even if they're sending one at that moment.
- That a student's saved address is their account's, that no other part of any reply gives it to a classmate, and that namesakes are in order of address.
- That data from before addresses were kept still opens, with every address and today's scores, that a round from before there were challenges can be challenged and corrected, that a student can be excused from an open quiz from before there were excuses, and that a quiz which was saved with twin choices can be answered and closed.
- Which choices count as blank or as the same, and that a quiz doesn't open over a question that came in while the teacher was confirming.
- That the quiz isn't in the order of handing in.
- That only a deliberate pick changes an answer, and that the arrow keys scroll the quiz.
- That a download has every change that was saved before it was asked for, or else fails and says so, and that a class's answers don't make an open gradebook fetch its scores again.
- That a session ends after 30 minutes without use, that typing and scrolling count as use while other people's changes don't, and that its screens then hide and keep their typing.
- That no name changes the order in which the words beside it are drawn.
- Everything else that the page shows.
- Whole rounds from end to end: generated ones against a plain model, and one of 36 students and 180 questions on the built server, in which everyone challenges everything.

Nothing checks whether the time that a reply takes gives anything away. Nothing stops students from telling each other their keys. Questions that the first release saved have ids that show when they were handed in, and stay in that order.

## The code
src/ is the server: start at state.stet, rules.stet and access.stet. The claims read the tables through records.stet, and the longer proofs are in src/proofs/. site/ is the page, and share/ has what both use. The page uses Stet's look, icons, dialogs, tabs, toasts and data tables. The lists of people are the look's plain lists and not data tables, since a row is only a person and their buttons. The question before removing a student is a dialog of its own, since the ready-made one takes only a string, and a name has to be drawn apart. Challenges are notes on their question's card, since each is a paragraph to read beside it. The plot of where questions landed is drawn by hand, as there's no part for charts.

## Putting it online
For a hosting service, run `stet release --verify --target x86_64-linux-gnu` and then `stet deploy docker`, which adds a Dockerfile and out/backup. Ship everything in out/, and give it these settings. `stet doc DEPLOY BACKUPS` has the rest.
- HOST=0.0.0.0 serves other machines, and PORT is 8080 by default. HOSTS lists the names that people call it by, separated by commas, such as notes.example.com or a router's nas.lan or nas.fritz.box. The server refuses any other, apart from an address or a local name such as localhost.
- STET_BEHIND_PROXY=https says that a proxy in front of it handles TLS. With no proxy, as on a local network, set it to `none`. Passwords and cookies then travel unencrypted.
- DATA is the folder that it saves in, which has to be on a disk that lasts. After the first start, set DATA_THERE=1, so that it won't start empty if that disk is missing. Back it up with `out/backup --from FOLDER --to NEW_FOLDER`, and never with cp.
- ADMIN_EMAIL and ADMIN_PASSWORD add an admin. Use an address that's yours, since its mail can reset the password. If no admin can sign in, a new address adds another.
- On a shared machine, set STET_MEMORY, as in STET_MEMORY=256M. Otherwise one student who keeps repeating a large save can make the server take hundreds of megabytes more each minute.
- SMTP is the mail relay's HOST:PORT, and SMTP_LOGIN is user:password@HOST if it needs a login. MAIL_FROM is the sender's address, and SITE_URL is where a mail's links lead.

Back up before you upgrade, since no earlier release can open the data afterward. If the old one's gradebook had no addresses, and an admin was disabled or demoted in the week before, also delete any invitations that you don't want on the People screen, since that release didn't end them.
