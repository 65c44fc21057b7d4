# Sweet Spot

A quiz that the class writes. Students hand in multiple-choice questions on a topic, the teacher approves them or sends them back, and everyone answers the ones that others wrote. When the teacher closes the round, each student gets one score for answering and one for writing. A question earns its author 3 points if between a third and two thirds of its respondents got it right, and 1 otherwise. One that the round asked for and was never written is 0 of 3. Until it closes, the teacher can excuse a student from a round, which then doesn't score them. After closing, students can challenge a question. The teacher can correct its key, keep it or void the question, and can download a gradebook. NOTES.md has all the rules.

## Starting it
With Node 22.15 or later:

    ADMIN_EMAIL=you@example.com ADMIN_PASSWORD=a-long-password stet run --watch

Open http://127.0.0.1:8081, sign in with those, and create a class. Students create their own accounts and enter the class's code, and you let them in. Mail, such as the code that confirms an address, is printed in the terminal. The server starts without those two settings too, but nobody can teach until there's an admin. Admins make others teachers on the People screen, and can demote or disable each other. That ends every unaccepted invitation to be a teacher or an admin.

## Limits
- Nobody takes over a class. It waits until its teacher's role or account is restored.
- Who is excused can't be changed once a round has closed. NOTES.md has that as an open question.
- The counts after closing are always shown. They can give away how someone answered, if few answered or all agreed. They leave out an excused student, who looks like one who skipped.
- What the teacher writes in a reason or a reply is shown as written, so it can give away an author or a challenger. The forms for correcting and keeping warn of that.
- The teacher's screens are for the teacher alone, and aren't safe to show to the class. Even the progress tab shows whose question has just been voided.

## What's proved
`stet prove --thorough` shows these. They take Stet's store and sign-in on trust, stop at the reply that the server hands to Stet to send, and say nothing of a call that panics.

**No change to the saved data breaks these rules** (src/rules.stet, src/invariants.stet).
- Nobody answers their own question. Students answer only for themselves, and only approved questions in their class's open quiz.
- Only its author writes a question or its key, and never while it's approved or once the quiz has opened. Each question has a key, and each key and answer is one of its question's choices.
- Nobody has more questions than the round asks for, even if that number is changed. A round that has questions isn't deleted.
- Only the class's teacher lets students in or takes them out, decides on questions, writes notes on them or moves a round on, and they can't join the class themselves.
- A round never goes back, and closes with just the students who are then in the class.
- Only the class's teacher corrects a key, and only of an approved question once the quiz has opened. A correction makes some of the question's choices right but not all, and is never removed.
- Only a student whom a closed round scored, and who is still in the class, challenges one of its approved questions, in their own name. Only they withdraw the challenge and only the teacher settles it, and it's then never changed or removed.
- Only the class's teacher excuses a student of the class or takes an excuse back, and never once the round has closed.
- Whoever asks to join a class has an address saved, which is never changed or removed.

**The scores that people are sent follow the rules, starting from the saved questions, keys, corrections, answers and excuses** (src/fair_scores.stet, src/results.stet).
- An answer is right if it's any choice of the latest correction, or the author's key if there's none. Scores are the same however a question came by its present right choices, and whatever challenges there are. No correction changes what a score is out of.
- Answering is out of the approved questions that others wrote, which are the ones on that student's quiz sheet. An approved question that was answered earns its author 3 points in the sweet spot and 1 outside it. A voided question leaves every score as if it had never been asked for.
- Writing is out of 3 for each question that the round asked for, less 3 for each of the student's that was voided, is approved with no answer that counts, or was left waiting. The number missing is those that they never wrote or left sent back.
- Leaving a question unwritten gives its author no more writing points, out of no fewer, whatever would have become of it. Nobody gets over full marks.
- A round doesn't score an excused student, and their answers are in no score and no count of picks. No excuse changes a classmate's answering score, or any score in another round.
- The teacher gets the scores of everyone whom the round scores. An excused student who is in the class, or was at closing, has a row that says so and adds nothing to their totals. A student gets only their own row, and only after closing. Each row has that student's saved name and address. Each question comes with its author's wording and key, its right choices, the latest correction's reason and true counts, and only the teacher gets its author's name.
- The gradebook has each of the class's closed rounds, and its totals are their sums.
- Once a round has closed, only voiding and correcting change its scores, and neither makes a question missing (src/closed_rounds.stet).

**Keys, corrections, answers, challenges and excuses stay secret** (src/privacy.stet, src/access.stet).
- Until a round closes, nothing that a student is told depends on a classmate's key or explanation, on whether or how they answered, on whether they're excused, or on whether any key was corrected. For someone outside the class, it never does. Nothing that anyone but the teacher is told ever depends on someone else's challenge or how it was settled, beyond the correction or voiding that the whole class sees. That covers the replies and refusals of the fourteen queries about classes and their rounds, and of handing in, answering, revising, withdrawing, approving, sending back, voiding, correcting, keeping a key, excusing or taking that back, and making or withdrawing a challenge. The other calls are only tested. test/secrecy_proofs.py lists them, and fails if a new call is in neither place.
- No call, even a new one, can look inside a saved key except for its author, the class's teacher, or the class's students after closing. Corrections and other people's answers can be read only for the last two, and for a student the answers come with no name but their own. That doesn't stop new code from testing an exact guess at one, or from seeing that a correction exists. Challenges and excuses have no such lock, and rest on the proofs above.

**Some calls are sure to work.** Answering, voiding, correcting, keeping a key, challenging, excusing or taking that back, closing, and asking for the quiz or its results are accepted whenever the rules allow them, and do what was asked. Giving one answer changes no other. Giving an excuse or taking it back changes that one excuse and nothing else, so one that's taken back leaves no trace in the tables.

**A ruling settles just what it should** (src/disputes.stet). Correcting, keeping or voiding settles all of that question's open challenges, with that ruling and its reason, and changes no other challenge. Correcting and keeping are refused unless the right choices and open challenges are the ones that the page says the teacher saw. A student can't make a second challenge on a question while they have one.

**The class answers what the author wrote.** A new or revised question is saved as it was typed, less its blank choices, and its key is the choice that was marked. An approved question has the wording and key that the teacher saw, and the quiz has its saved prompt and choices, in their order.

## What's checked as it runs
The rules on saved data are checked again at each save. One more is only checked: that only a teacher can set someone else's name. The proofs are about this build's changes, so a new release checks src/invariants.stet on the rows that it finds, and won't start if they break it.

## What's only tested
`stet test --thorough --scripts` covers the rest.

- That the other calls which should work do, and save what was sent, including through races, lost replies and crashes.
- That the teacher and each challenger are sent the right challenges, with the right names, addresses, answers and counts, and in the right order.
- How many students the teacher is told would gain or lose the mark, and what they're told has changed while they were deciding.
- That an excuse outlasts being removed and let in again, that an excused student has no work left to do, and that after closing, a classmate can't tell them from someone who skipped.
- That classes are kept apart in everything but keys, corrections, answers, challenges, excuses and scores, and that a teacher who is made a student loses their classes.
- That disabling or demoting an admin ends the invitations to be a teacher or an admin, and no others, even if they're sending one at that moment.
- That a student's saved address is their account's, that no other part of any reply gives it to a classmate, and that namesakes are in order of address.
- That data from before addresses were kept still opens, with every address and today's scores, that a round from before there were challenges can be challenged and corrected, and that a student can be excused from an open quiz from before there were excuses.
- Which choices count as blank or as the same, and that a quiz doesn't open over a question that came in while the teacher was confirming.
- That the quiz isn't in the order of handing in.
- That no reply gives away who wrote a question or when, even to someone who challenges it, why someone else's was sent back, why it was voided (until closing), or after closing, which classmate gave which answer.
- Everything that the page shows, including the gradebook's download.
- Whole rounds from end to end: generated ones against a plain model, and one of 36 students and 180 questions on the built server, in which everyone challenges everything.

Nothing checks whether the time that a reply takes gives anything away. Nothing stops students from telling each other their keys. Questions that the first release saved have ids that show when they were handed in, and stay in that order.

## The code
src/ is the server: start at state.stet, rules.stet and access.stet. The claims read the tables through records.stet, and the longer proofs are in src/proofs/. site/ is the page, and share/ has what both use. The page uses Stet's look, icons, dialogs, tabs, toasts and data tables. The lists of people are the look's plain lists and not data tables, since a row is only a person and their buttons. Challenges are notes on their question's card, since each is a paragraph to read beside it. The plot of where questions landed is drawn by hand, as there's no part for charts.

## Putting it online
For a hosting service, run `stet release --verify --target x86_64-linux-gnu` and then `stet deploy docker`, which adds a Dockerfile and out/backup. Ship everything in out/, and give it these settings. `stet doc DEPLOY BACKUPS` has the rest.
- HOST=0.0.0.0 serves other machines, and PORT is 8080 by default. HOSTS lists the names that people call it by, separated by commas, such as notes.example.com or a router's nas.lan or nas.fritz.box. The server refuses any other, apart from an address or a local name such as localhost.
- STET_BEHIND_PROXY=https says that a proxy in front of it handles TLS. With no proxy, as on a local network, set it to `none`. Passwords and cookies then travel unencrypted.
- DATA is the folder that it saves in, which has to be on a disk that lasts. After the first start, set DATA_THERE=1, so that it won't start empty if that disk is missing. Back it up with `out/backup --from FOLDER --to NEW_FOLDER`, and never with cp.
- ADMIN_EMAIL and ADMIN_PASSWORD add an admin. Use an address that's yours, since its mail can reset the password. If no admin can sign in, a new address adds another.
- On a shared machine, set STET_MEMORY, as in STET_MEMORY=256M. Otherwise one student who keeps repeating a large save can make the server take hundreds of megabytes more each minute.
- SMTP is the mail relay's HOST:PORT, and SMTP_LOGIN is user:password@HOST if it needs a login. MAIL_FROM is the sender's address, and SITE_URL is where a mail's links lead.

Back up before you upgrade from a release that had no excuses, since it can't open the data afterward. If its gradebook had no addresses either, and an admin was disabled or demoted in the week before, also delete any invitations that you don't want on the People screen, since that release didn't end them.
