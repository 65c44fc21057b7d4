# Reviews

## 2027-01-08, at a38cb6b (a second look: accounts, mail, storage and size)
I found two small bugs, both in odd text. I found no miscalculated score, leaked key or panic. The code hasn't changed since the review below, so its findings still stand.

### Bugs
**1. A name can make the People screen show its address backward.**
- Input: join as o2@example.com, with the name `Eve` followed by U+202E (a right-to-left override). An admin opens People.
- Right answer: `Eve (o2@example.com)`. Admins give roles by that address, so the name that a stranger types shouldn't change how it reads.
- What it did: Chromium drew `Eve(moc.elpmaxe@2o)`. The class's list of requests drew it properly.

**2. A Braille blank (U+2800) makes a twin choice, or an empty one.** This is another way to the bug in the review below, with no joiner and after plain letters.
- Input: hand in a question whose choices are `Rome`, `Rome` followed by U+2800, and U+2800 alone, with the second marked as right.
- Right answer: "Two of the choices are the same.", since NOTES.md says that extra spaces and invisible characters don't make choices different. With U+3164 or U+00AD in its place, the question is refused.
- What it did: it saved the question. The teacher's card showed `Rome` as both A and B, and nothing as C.

### For the owner to decide
I saw each of these. They're how browsers or Stet's parts usually behave, or they follow the notes, but they could hurt someone. The worst is first.

1. **Closing the browser doesn't sign anyone out.** I signed in as the admin, quit Chromium and started it again, and was still the admin. The cookie lasts 30 days. On a classroom's shared computer, the next student would have the teacher's keys and gradebook. Neither README.md nor the page warns of it. Should a session end sooner?
2. **Pressing the down arrow to scroll the quiz changes an answer, and saves it.** Click A on a question, and press it three times. The page didn't scroll, and the saved answer was D. I then scrolled far down and pressed it once more, and the page jumped back and saved A. That's how radio buttons work, but these aren't drawn as radio buttons, and there's no handing in at which to notice.
3. **One click beside a dialog throws away what's typed in it.** A challenge of 420 characters went with no warning, and the form was empty when I opened it again. So did a correction's reason and a new round's plan. A reason for sending back goes if the teacher looks at the Approved tab.
4. **A lookalike address passes the teacher's check.** A second "Ann Lee" joined with a Cyrillic `а` (U+0430) in the domain of ann@example.com, and her code was mailed to xn--exmple-4nf.com. The list of requests and the People screen drew the two accounts exactly alike. It takes a mailbox at such a domain, but that check is all that keeps a second account out.
5. **Any teacher can enable a student whom an admin has disabled.** NOTES.md says only that teachers invite or disable students.

### What I tried
All of it was on the built server, with the page in Chromium.
- **Accounts:** 16 odd addresses, 120 people joining and then signing in at once, guessing a teacher's password, a reset link across being disabled, and a teacher changing an admin's invitation. Two admins demoted each other at once 100 times, and one was always left.
- **Mail, through a relay of my own:** refused, deferred and stalled addresses among good ones, and a killed server while the relay was down. Every good mail arrived. The links were right for three forms of SITE_URL, and under `stet run --watch`.
- **Shared computers and sessions:** Back after signing out, a second student signing in over a half-written question, a session ending during a quiz or a correction, and being demoted or removed with the screen open. Nobody saw the last person's work.
- **The editor and the quiz:** reloading a draft, six choices, dropping a choice in one tab while moving the key in another, and changing an answer on a slow or dead network. I also played a round over plain HTTP, at a local network's name.
- **Saved data:** a second server on the same folder, a link to the folder, and each state file cut short, emptied, altered or missing. A log that's cut partway through a line starts without what was cut, and says so. Other damage was refused or lost nothing.
- **Size:** a class of 250 with 1,250 questions and 100,000 answers, including excusing and downloading from a table's second page. The server's results took 0.2 s, and the slowest step in the page, an approval, about 6 s. With 30 students answering at once in 30 tabs, each one's last picks were the ones saved.
- **Not tried:** out/backup and the Dockerfile, since `stet deploy docker` needs Stet's extra tools, which weren't installed. For the same reason, `stet release --verify` built and passed, but didn't verify. I didn't check what README.md calls proved, as the issue left that out.

## 2027-01-08, at c5fa03f (after excuses)
I found one small bug. I found no miscalculated score, leaked key, lost data or panic.

### Bug
**Two choices that differ only by an invisible character can both be accepted.**
- Input: a student hands in a question whose choices are `5 €`, and `5 €` followed by U+200D (a zero-width joiner). The same goes for `thế` or `水` with U+200D after it, and for `it’s` with U+200C after its curly apostrophe.
- Right answer: "Two of the choices are the same.", since NOTES.md says that invisible characters don't make choices different. `5 $` with U+200D after it is refused.
- What it did: it saved each question. In Chromium the teacher's card showed `thế` as both C and D. If one such twin is the key and the teacher approves it, a classmate who picks the other loses the mark.

### For the owner to decide
I saw each of these. They follow the notes or look deliberate, but could hurt someone. The worst is first.

1. **An open gradebook downloads old scores, with no warning.** Open the Gradebook tab. Elsewhere, correct an unchallenged question from A to B, and download a minute later. The file gave Ben 1 of 1 and Cy 1 of 2, when they had 0 of 1 and 2 of 2. NOTES.md says that the gradebook stands as it was opened, but the screen doesn't. Should the download always have the present scores?
2. **Handing a rejected question in again, unchanged, can raise a score.** Ann and Ben each have one question worth 3 points, and one sent back. Ann hands hers in again as it is, and the teacher opens the quiz with it waiting. She gets 3 of 3, and Ben 3 of 6. That's rule 13, but the dialog for opening says only that unapproved questions "will be left out".
3. **Any teacher can disable another teacher's student, even during a quiz.** Tom, who has nothing to do with Una's class, disabled Ben. Ben couldn't answer, and got 0 of 1. Una's list of the class didn't say that he was disabled.
4. **A sick note that comes after closing is refused.** This is the open question in NOTES.md. Whoever decides it should know that an excuse also moves classmates' writing scores: excusing one of a question's two respondents took its author from 3 points to 1.
5. **The reason for voiding goes to the class as written,** so "Ann copied it." named the author. The form says who will see it, but unlike those for correcting and keeping, doesn't warn against names.
6. **Sorting scores can mislead.** Writing sorts by points, so an excuse costs a student their place in the gradebook: 266 of 270 (99%) ranked below 280 of 300 (93%). Answering sorts by the rounded percentage, so in rising order 88 of 175 came before 87 of 175.

Two limits that the owner has already accepted are as README.md says: one respondent's pick shows in the counts, and nobody can close a demoted teacher's round.

### What I tried
- **The built server, against a model of my own:** about 21,000 random calls in 25 classes, with restarts. They mixed writing, reviewing, answering, excusing, removing and letting in again, voiding, correcting and challenging. Every refusal, score and total matched.
- **Callers:** a visitor, an outsider, an admin who doesn't teach the class, an invited student who signs up instead, ten questions sent at once, and a killed server.
- **Text:** markup, spreadsheet formulas, quotes, line breaks, invisible characters, and the longest names and prompts.
- **Size:** 36 students, 20 closed rounds of 180 questions, and 6,300 open challenges. The gradebook took 0.2 s, and the Challenges tab under 3 s in Chromium. I didn't try a class of over 100, whose tables have pages.
- **The page:** a double click on Excuse, a phone's width, one question or answer changed in two tabs, approval during an edit, reloading, Back, late requests, lost replies and going offline.

### What the proofs allow
I planted these six slips in a copy, and `stet prove --thorough` still passed. None is in the program, and I didn't run the tests on them.
- Approving a question copies its key into the class's name, which students see.
- A new query gives any student of the class a key, by passing `access.key` a copy of the tables in which they're the author.
- `writing.hand_in` makes the first choice the key, whichever was marked.
- `challenges.make` replaces the student's reason.
- Closing panics in a class of over 40.
- Voiding leaves the teacher's reason off the question.
