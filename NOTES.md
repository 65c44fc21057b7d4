# Notes

## Open questions about the brief
There are none.

## Rules that always hold

### The quiz
1. Nobody answers their own question.
2. Until a round closes, only a question's author and the teacher can see its key, its explanation, or what the teacher said about it.
3. Until a round closes, no student can tell how a classmate answered, or whether their own answer is right.
4. A student's answering score is out of the questions that they could take: those that are approved, not voided, and written by someone else.
5. A question earns its author the most when between a third and two thirds of those who answered it got it right. That's 3 points, even at exactly a third or two thirds, and any other that was answered earns 1.
6. A voided question drops out of everyone's scores, both for answering and for writing. It isn't treated as one that was never written.
7. Only the class's teacher approves, sends back or voids a question, or moves a round on.
8. A round goes from writing to answering to closed, and never back.
9. The class answers just what the teacher approved. Only its author can write a question or its key, only while the round is in writing, and never while the question is approved.
10. Only a student of the class answers, only for themselves, only an approved question, and only while the quiz is open.
11. Nobody hands in more questions than the round asks for.
12. Once a round has closed, only voiding a question can change its scores.
13. A writing score is out of 3 for each question that the round asked for, less 3 for each of the student's that was voided, was approved but has no answer that counts, or was still waiting when the quiz opened. So one that's missing, because it was never written or was sent back and not handed in again, is 0 of 3. That applies to everyone whom the round scores, however late they were let in.
14. Leaving a question unwritten never gives a better writing score than writing it.

### Accounts
15. Once an admin is disabled or demoted, no earlier invitation to be a teacher or an admin still works.
16. No student is ever sent a classmate's address. Someone with a teacher's role can still list the accounts, even if they've joined a class.

### Who may see and do what
- **A visitor** can create an account or sign in, and sees nothing else.
- **A student** asks to join a class with its code, and sees only its name and teacher until they're let in. They then write and answer questions. They see their own answers and scores, and after closing, every key and how many people picked each choice. They're never shown who wrote a question, or a classmate's answers or scores.
- **A teacher** creates classes, and sees and decides everything in their own, but nothing in anyone else's. They don't write or answer in their own class. They can also list the school's accounts, and invite or disable students.
- **An admin** is a teacher who also gives out roles. That doesn't open other teachers' classes to them.

## Other rules that a user would notice
- The teacher lets each student in, seeing their email address, since a second account would let an author answer their own question.
- The teacher can replace a class's code, and the old one then stops working.
- A round asks for 1 to 5 questions from each student. Its topic, instructions and that number can be changed while it's in writing, but the number can't go below what someone has handed in. A round can be deleted while it has no questions.
- A question has 2 to 6 different choices, one of which is right, and may have an explanation. Case and accents make choices different, but extra spaces and invisible characters don't.
- An author can edit or withdraw a question that's waiting or was sent back. Editing one that was sent back hands it in again.
- Sending back and voiding both need a reason. The teacher can send back an approved question until the quiz opens.
- A quiz needs at least one approved question. Those that aren't approved when it opens are left out for good. It doesn't open if a question was added, withdrawn or handed in again after being sent back while the teacher was confirming.
- The quiz is in a random order, which is the same for everyone. The teacher reviews questions, and an author sees their own, in the order that they were first handed in.
- There are no deadlines. The teacher opens the quiz and closes the round by hand.
- An answer is saved as it's picked, and can be changed until the round closes.
- A skip isn't a response. It loses the student the mark, even if everyone skipped, and makes no difference to the author.
- The counts after closing are always shown, even where they give an answer away.
- A student's Writing card says what the score is out of, and how many questions were missing, if any were.
- The teacher's screens are for the teacher alone, and aren't safe to show to the class.
- A question can be voided during the quiz or after closing. That can't be undone, since students may have lost their chance to answer it.
- A round scores the students who are in the class when it closes. If someone was removed before then, their answers don't count, though their approved questions stay. If they're let in again before closing, their answers count again. Someone who joins later can read the results, and has no score.
- A closed round's score table, the gradebook and its download have each student's address with their name, even if they've since been removed or disabled. In any list that's in order of name, namesakes go in order of address.
- A class's gradebook adds up the points of its closed rounds, as they stand when it's opened. Every other screen follows people's changes by itself.
- Nobody takes over a class. If its teacher is disabled or made a student, it waits until their account or role is restored.
- Teachers can rename their classes and change their own names. Students can't change theirs.
- When an admin is disabled or given a lower role, every unaccepted invitation to be a teacher or an admin is withdrawn, whoever sent it. Students' invitations stay. Changing an admin who is only invited ends nothing, and nor does disabling one who is disabled already.
- The People screen names those invitations to the admin who made the change, until each is sent again or they leave that screen.
