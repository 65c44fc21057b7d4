# Reviews

## 2027-01-08, at c5fa03f (after excuses)
I found one small bug. I found no miscalculated score, leaked key, lost data or panic.

### Bug
**Two choices that differ only by an invisible character can both be accepted.**
- Input: a student hands in a question whose choices are `5 €`, and `5 €` followed by U+200D (a zero-width joiner). The same goes for `thế` or `水` with U+200D after it, and for `it’s` with U+200C after its curly apostrophe.
- Right answer: "Two of the choices are the same.", since NOTES.md says that invisible characters don't make choices different. `5 $` with U+200D after it is refused.
- What it did: it saved each question. In Chromium the teacher's card showed `thế` as both C and D. If one such twin is the key and the teacher approves it, a classmate who picks the other loses the mark.

### For the owner to decide
I saw each of these. They follow the notes or look deliberate, but could hurt someone. The worst is first.

1. **An open gradebook downloads old scores, with no warning.** Open the Gradebook tab. Elsewhere, correct an unchallenged question from A to B, and download a minute later. The file gave Ben 1 of 1 and Cy 1 of 2, when they had 0 of 1 and 2 of 2. NOTES.md says that the gradebook stands as it was opened, but the screen doesn't. Should the download always have the present scores?
2. **Handing a rejected question in again, unchanged, can raise a score.** Ann and Ben each have one question worth 3 points, and one sent back. Ann hands hers in again as it is, and the teacher opens the quiz with it waiting. She gets 3 of 3, and Ben 3 of 6. That's rule 13, but the dialog for opening says only that unapproved questions "will be left out".
3. **Any teacher can disable another teacher's student, even during a quiz.** Tom, who has nothing to do with Una's class, disabled Ben. Ben couldn't answer, and got 0 of 1. Una's list of the class didn't say that he was disabled.
4. **A sick note that comes after closing is refused.** This is the open question in NOTES.md. Whoever decides it should know that an excuse also moves classmates' writing scores: excusing one of a question's two respondents took its author from 3 points to 1.
5. **The reason for voiding goes to the class as written,** so "Ann copied it." named the author. The form says who will see it, but unlike those for correcting and keeping, doesn't warn against names.
6. **Sorting scores can mislead.** Writing sorts by points, so an excuse costs a student their place in the gradebook: 266 of 270 (99%) ranked below 280 of 300 (93%). Answering sorts by the rounded percentage, so in rising order 88 of 175 came before 87 of 175.

Two limits that the owner has already accepted are as README.md says: one respondent's pick shows in the counts, and nobody can close a demoted teacher's round.

### What I tried
- **The built server, against a model of my own:** about 21,000 random calls in 25 classes, with restarts. They mixed writing, reviewing, answering, excusing, removing and letting in again, voiding, correcting and challenging. Every refusal, score and total matched.
- **Callers:** a visitor, an outsider, an admin who doesn't teach the class, an invited student who signs up instead, ten questions sent at once, and a killed server.
- **Text:** markup, spreadsheet formulas, quotes, line breaks, invisible characters, and the longest names and prompts.
- **Size:** 36 students, 20 closed rounds of 180 questions, and 6,300 open challenges. The gradebook took 0.2 s, and the Challenges tab under 3 s in Chromium. I didn't try a class of over 100, whose tables have pages.
- **The page:** a double click on Excuse, a phone's width, one question or answer changed in two tabs, approval during an edit, reloading, Back, late requests, lost replies and going offline.

### What the proofs allow
I planted these six slips in a copy, and `stet prove --thorough` still passed. None is in the program, and I didn't run the tests on them.
- Approving a question copies its key into the class's name, which students see.
- A new query gives any student of the class a key, by passing `access.key` a copy of the tables in which they're the author.
- `writing.hand_in` makes the first choice the key, whichever was marked.
- `challenges.make` replaces the student's reason.
- Closing panics in a class of over 40.
- Voiding leaves the teacher's reason off the question.
