# Notes

## Open questions about the brief
There are none.

## Rules that always hold

### A round
1. Nobody answers their own question. Only a student of the class answers, only for themselves, only an approved question, and only while the quiz is open.
2. Until a round closes, only a question's author and the teacher can see its key, its explanation, or what the teacher said about it. Until then no student, not even the author, can tell that a key was corrected, how a classmate answered, or whether their own answer is right.
3. Only the class's teacher approves, sends back or voids a question, corrects its key, settles a challenge, excuses a student or takes that back, or moves a round on.
4. A round goes from writing to answering to closed, and never back.
5. The class answers just what the teacher approved. Only its author can write a question or its key, only while the round is in writing, and never while the question is approved. A correction leaves the author's wording, key and explanation as written.
6. Nobody hands in more questions than the round asks for.

### Scores
7. An answer is right if it's any of its question's right choices: those of the latest correction, or else the author's key. At least one choice is right, and never all. Scores are what they'd be if those had been the right choices from the start.
8. An answering score is out of the approved questions that others wrote. A writing score is out of 3 for each question that the round asked for, less 3 for each of the student's that was approved but has no answer that counts, or was still waiting when the quiz opened. So one that's missing, because it was never written or was left sent back, is 0 of 3, however late the student was let in. A voided question drops out of both scores, as if it had never been asked for, and no correction changes what either is out of.
9. A question earns its author 3 points if between a third and two thirds of those who answered it got it right, even at exactly a third or two thirds. Any other that was answered earns 1.
10. Leaving a question unwritten never gives a better writing score than writing it.
11. Once a round has closed, only voiding a question or correcting its key can change its scores. So an excuse is given or taken back only until then, and a challenge alone changes none.
12. A round scores the students who are in the class when it closes, unless they're excused from it. Nobody else's answers count, though their approved questions stay in the quiz. An excuse changes nothing in any other round, and once it's taken back, it's as if it had never been given.

### Challenges
13. Only a student whom a closed round scored, and who is still in the class, challenges a question in its quiz, and never a voided one. They have at most one challenge on a question, which only they can withdraw, and only while it's open. A settled one is final, and later decisions don't rewrite it.

### Who may see and do what
14. A student sees their own answers, scores, challenges and excuses, and after closing, every key and how many picked each choice. They're never sent who wrote a question, even by challenging it, or a classmate's address, answers, scores or excuse. Nor are they told of a classmate's challenge or the reply to it, even on their own question.
15. A visitor can create an account or sign in, and sees nothing else. Someone who has asked to join a class sees only its name and teacher until they're let in.
16. A teacher sees and decides everything in their own classes, where they don't write or answer, and nothing in anyone else's. That goes for an admin too. Anyone with either role can list the school's accounts, even if they've joined a class, and invite students.
17. Once an admin is disabled or demoted, no earlier invitation to be a teacher or an admin still works, whoever sent it.
18. A session that nobody has used for 30 minutes opens nothing.

### Screens
19. A student's answer changes only when they deliberately pick a choice.
20. A downloaded gradebook has every correction, voiding and closing that was saved before it was asked for.
21. Nothing in a name changes how the address or words beside it are drawn.

## Other rules that a user would notice

### Classes and people
- The teacher can replace a class's code, and the old one then stops working.
- Teachers can rename their classes and change their own names. Students can't change theirs.
- A name is drawn in its own direction, so an Arabic or Hebrew one reads from right to left.
- The teacher's tables and the download have each student's address with their name, even if they've been removed or disabled since the round closed. In any list that's in order of name, namesakes go in order of address.
- Rule 17 spares students' invitations. Changing an admin who is only invited ends none, and nor does disabling one who is disabled already. The People screen names the ended ones to the admin who made the change, until each is sent again or they leave that screen.
- Typing, pressing or scrolling in any tab of a browser uses its session. Moving the pointer doesn't, and nor does a screen that's following other people's changes. However much it's used, a session ends 30 days after its sign-in.
- When a session ends, its open screens hide themselves and ask for a sign-in, even if they're covered or offline. What was typed is there again if the same person signs in. A tab that's been left for 30 minutes also hides while it can't reach the server, even if another tab has kept the session alive.

### Writing
- A round's topic, instructions and number of questions can be changed while it's in writing, but the number can't go below what someone has handed in. A round can be deleted while it has no questions.
- A question's choices have to differ. Case and accents make them different, but extra spaces don't, and a Braille blank (U+2800) is a space.
- Invisible characters don't make choices different, except that joiners, selectors and tags count in an emoji, or after a letter of a script that they shape, such as Persian or Hindi. After a Chinese character, only a selector of its variants counts. This is checked when a question is handed in or edited, so an older one that breaks it can still be answered.
- An author can edit or withdraw a question that's waiting or was sent back. Editing one that was sent back hands it in again. The teacher can send back an approved question until the quiz opens.
- Sending back, voiding, correcting, challenging and keeping a key each take a reason or a reply, which has 1 to 500 characters and isn't blank.
- The teacher reviews questions, and an author sees their own, in the order that they were first handed in.

### The quiz
- A quiz needs at least one approved question, and the others are left out for good. It doesn't open if a question was added, withdrawn or handed in again after being sent back while the teacher was confirming.
- The quiz is in a random order, which is the same for everyone.
- An answer is saved as it's picked, and can be changed until the round closes. Tab reaches each choice, and a click, Space or Enter picks it. No arrow key does, and up and down scroll the page.
- A skip isn't a response. It loses the student the mark, even if everyone skipped, and makes no difference to the author.

### Scores and excuses
- A student's Writing card says what the score is out of, and how many questions were missing, if any were.
- Someone who is removed and let in again before closing keeps their answers, and any excuse. Someone who is out of the class at closing has no row, excused or not, and can read the results if they're let in later.
- The teacher excuses a student who is in the class, or takes that back, from the round's table, with no reason. Doing either twice changes nothing, even if the round has closed in between. The dialog for closing warns that excuses are then fixed.
- An excused student has "Excused" in place of their figures in the teacher's tables and the download. The counts of students finished and answers in leave them out, and the round adds nothing to their totals, which may be 0 of 0.
- An excused student is told so on the round's screen, and is shown no work left in it. They can still write and answer for practice, and the results mark their picks.
- The gradebook follows people's changes by itself, as every other screen does. If a download can't get the latest scores, there's no file, and the teacher is told.

### Voiding, correcting and challenging
- Once the quiz has opened, the teacher can void or correct any approved question, whether or not it was challenged. Voiding can't be undone, since students may have lost their chance to answer. A correction has to change which choices are right, and can be replaced, even by the author's key.
- Before saving a correction, the teacher sees how many students would gain the mark and how many would lose it. Those are among the answers that count, so during the quiz the numbers can still move.
- The results mark every right choice. A corrected question says so, with the latest reason and the choice that its author marked, even if it was corrected back or voided since.
- A student can challenge their own question, one that they skipped, or one that was kept or corrected after someone else's challenge. After withdrawing a challenge they can make another. If they're removed, their challenges stay for the teacher to settle.
- The teacher sees each challenge, open or settled, with its question and the student's name, address, reason and answer. The Challenges tab has the questions with open ones: the most open challenges first, and ties by number.
- Correcting a question, voiding it, or keeping its key settles all of its open challenges. Keeping needs an open one. Each challenger sees which was done, with that reason or reply.
- Keeping or correcting is refused if the question's open challenges or right choices changed while the teacher was deciding, even if they changed back. The teacher is shown what changed, and keeps what they typed. Voiding is never refused for that.
- A round's open challenges are counted in the teacher's list of rounds, and keep it on their home screen. The gradebook warns that scores may change while any in the class is open.
