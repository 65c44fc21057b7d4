# Notes

## Open questions about the brief
There are none.

## Rules that always hold

### The quiz
1. Nobody answers their own question.
2. Until a round closes, only a question's author and the teacher can see its key, its explanation, or what the teacher said about it. No student can tell that a key was corrected, not even its author.
3. Until a round closes, no student can tell how a classmate answered, or whether their own answer is right.
4. A student's answering score is out of the questions that they could take: those that are approved, not voided, and written by someone else.
5. A question earns its author the most when between a third and two thirds of those who answered it got it right. That's 3 points, even at exactly a third or two thirds, and any other that was answered earns 1.
6. A voided question drops out of everyone's scores, both for answering and for writing. It isn't treated as one that was never written.
7. Only the class's teacher approves, sends back or voids a question, corrects its key, settles a challenge, or moves a round on.
8. A round goes from writing to answering to closed, and never back.
9. The class answers just what the teacher approved. Only its author can write a question or its key, only while the round is in writing, and never while the question is approved. A correction leaves the author's wording, key and explanation as written.
10. Only a student of the class answers, only for themselves, only an approved question, and only while the quiz is open.
11. Nobody hands in more questions than the round asks for.
12. Once a round has closed, only voiding a question or correcting its key can change its scores.
13. A writing score is out of 3 for each question that the round asked for, less 3 for each of the student's that was voided, was approved but has no answer that counts, or was still waiting when the quiz opened. So one that's missing, because it was never written or was sent back and not handed in again, is 0 of 3. That applies to everyone whom the round scores, however late they were let in.
14. Leaving a question unwritten never gives a better writing score than writing it.

### Accounts
15. Once an admin is disabled or demoted, no earlier invitation to be a teacher or an admin still works.
16. No student is ever sent a classmate's address. Someone with a teacher's role can still list the accounts, even if they've joined a class.

### Corrections and challenges
17. An answer is right if it's any of its question's right choices: those of the latest correction, or else the author's key. At least one choice is right, and never all.
18. Everyone's scores are what they'd be if each question had had its present right choices from the start. A correction doesn't change what a score is out of, and a challenge alone changes no score.
19. Only a student whom a closed round scored, and who is still in the class, challenges a question in its quiz, and never a voided one. They have at most one challenge on a question.
20. A challenge can be withdrawn only by its student, and only while it's open. A settled one is final, and later decisions don't rewrite it.
21. No student is told of a classmate's challenge or the reply to it, even on their own question, and challenging never reveals who wrote a question.

### Excuses
22. A round doesn't score a student who is excused from it. Their answers don't count, and their approved questions stay in the quiz.
23. Only the class's teacher excuses a student of the class or takes an excuse back, and only until the round closes. Once it's taken back, it's as if it had never been given.
24. An excuse from one round changes nothing in any other round.
25. No student is told who else is excused.

### Screens and sessions
26. A student's answer changes only when they deliberately pick a choice.
27. A downloaded gradebook has every correction, voiding and closing that was saved before it was asked for.
28. A session that nobody has used for 30 minutes opens nothing.
29. Nothing in a name changes how the address or words beside it are drawn.

### Who may see and do what
- **A visitor** can create an account or sign in, and sees nothing else.
- **A student** asks to join a class with its code, and sees only its name and teacher until they're let in. They then write and answer questions. They see their own answers, scores, challenges and excuses, and after closing, every key and how many people picked each choice. They're never shown who wrote a question, or a classmate's answers, scores, challenges or excuses.
- **A teacher** creates classes, and sees and decides everything in their own, but nothing in anyone else's. They don't write or answer in their own class. They can also list the school's accounts, and invite or disable students.
- **An admin** is a teacher who also gives out roles. That doesn't open other teachers' classes to them.

## Other rules that a user would notice
- The teacher lets each student in, seeing their email address, since a second account would let an author answer their own question.
- The teacher can replace a class's code, and the old one then stops working.
- A round asks for 1 to 5 questions from each student. Its topic, instructions and that number can be changed while it's in writing, but the number can't go below what someone has handed in. A round can be deleted while it has no questions.
- A question has 2 to 6 different choices, one of which is right, and may have an explanation. Case and accents make choices different, but extra spaces don't, and a Braille blank (U+2800) is a space.
- Invisible characters don't make choices different, except that joiners, selectors and tags count in an emoji, or after a letter of a script that they shape, such as Persian or Hindi. After a Chinese character, only a selector of its variants counts. A saved question that breaks this stays as it is, though an edit to it has to mend that.
- An author can edit or withdraw a question that's waiting or was sent back. Editing one that was sent back hands it in again.
- Sending back and voiding both need a reason. The teacher can send back an approved question until the quiz opens.
- A quiz needs at least one approved question. Those that aren't approved when it opens are left out for good. It doesn't open if a question was added, withdrawn or handed in again after being sent back while the teacher was confirming.
- The quiz is in a random order, which is the same for everyone. The teacher reviews questions, and an author sees their own, in the order that they were first handed in.
- There are no deadlines. The teacher opens the quiz and closes the round by hand.
- An answer is saved as it's picked, and can be changed until the round closes. Tab reaches each choice, and a click, Space or Enter picks it. No arrow key does, and up and down scroll the page.
- A skip isn't a response. It loses the student the mark, even if everyone skipped, and makes no difference to the author.
- The counts after closing are always shown, even where they give an answer away.
- A student's Writing card says what the score is out of, and how many questions were missing, if any were.
- The teacher's screens are for the teacher alone, and aren't safe to show to the class.
- A question can be voided during the quiz or after closing. That can't be undone, since students may have lost their chance to answer it.
- The teacher can correct an approved question that isn't voided once the quiz has opened, whether or not it was challenged. They give a reason, and have to change which choices are right. They can correct it again, even back to the author's key.
- Before saving a correction, the teacher sees how many students would gain the mark and how many would lose it. Those are among the answers that count, so during the quiz the numbers can still move.
- The results mark every right choice. A corrected question says so, with the latest reason and the choice that its author marked, even if it was corrected back or voided since.
- A student can challenge their own question, one that they skipped, or one that was kept or corrected after someone else's challenge. After withdrawing a challenge they can make another. If they're removed, their challenges stay for the teacher to settle.
- The teacher sees each challenge, open or settled, with its question and the student's name, address, reason and answer. The Challenges tab has the questions with open ones: the most open challenges first, and ties by number.
- Correcting a question, voiding it, or keeping its key with a reply settles all of its open challenges. Keeping needs an open one. Each challenger sees which was done, with that reason or reply.
- Keeping or correcting is refused if the question's open challenges or right choices changed while the teacher was deciding, even if they changed back. The teacher is shown what changed, and keeps what they typed. Voiding is never refused for that.
- A round's open challenges are counted in the teacher's list of rounds, and keep it on their home screen. The gradebook warns that scores may change while any in the class is open.
- Every reason and reply has 1 to 500 characters, and isn't blank.
- A round scores the students who are in the class when it closes, unless they're excused. If someone was removed before then, their answers don't count, though their approved questions stay. If they're let in again before closing, their answers count again. Someone who joins later can read the results, and has no score.
- The teacher excuses a student, or takes that back, from the round's table of students. Neither needs a reason, and doing either twice changes nothing, even if the round has closed in between. Both need the student to be in the class. The dialog for closing says that excuses can't be changed afterward.
- An excuse lasts through being removed and let in again. Someone who is out of the class at closing has no row, excused or not.
- An excused student keeps their row in the teacher's progress and score tables, with "Excused" in place of the figures, and in all four score cells of the download. The counts of students finished and answers in leave them out. So do their gradebook totals for that round, which are 0 of 0 if no other round scored them.
- The round's screen tells a student that they're excused, and their home screen and list of rounds show no work left in it. They can still write and answer, for practice. After closing they read the results with their own picks marked, but have no scores and can't challenge.
- The teacher's progress and score tables, the gradebook and its download have each student's address with their name. A closed round's rows keep it even if they've since been removed or disabled. In any list that's in order of name, namesakes go in order of address.
- A class's gradebook adds up the points of its closed rounds. Like every other screen, it follows people's changes by itself. Its download fetches the scores afresh, and if they can't be had there's no file, and the teacher is told.
- Typing, pressing or scrolling in any tab of a browser uses its session. Moving the pointer doesn't, and nor does a screen that's following other people's changes. However much it's used, a session ends 30 days after its sign-in.
- When a session ends, its open screens hide themselves and ask for a sign-in, even if they're covered or offline. What was typed is there again if the same person signs in. A tab that's been left for 30 minutes also hides while it can't reach the server, even if another tab has kept the session alive.
- Nobody takes over a class. If its teacher is disabled or made a student, it waits until their account or role is restored.
- A name is saved as it was typed, and is drawn in its own direction, so an Arabic or Hebrew one reads from right to left.
- Teachers can rename their classes and change their own names. Students can't change theirs.
- When an admin is disabled or given a lower role, every unaccepted invitation to be a teacher or an admin is withdrawn, whoever sent it. Students' invitations stay. Changing an admin who is only invited ends nothing, and nor does disabling one who is disabled already.
- The People screen names those invitations to the admin who made the change, until each is sent again or they leave that screen.
