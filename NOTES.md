# Notes

## Open questions about the brief
- **How much is a question worth?** The brief only says which questions earn the most. Here one in the sweet spot earns 3 points, and any other that was answered earns 1. Exactly a third and exactly two thirds are both in the sweet spot.
- **What is a writing score out of?** Here it's 3 points for each of the author's questions that counted, and not for each that the teacher asked for. Writing more earns more points, and someone who wrote nothing has 0 of 0.
- **What about a question that nobody answered?** It can't be judged, so it's left out of its author's score. It still counts against the students who skipped it.
- **Is someone who skipped a question a respondent?** No. A skip loses them the mark, and makes no difference to the author.
- **Are there deadlines?** No. The teacher opens the quiz and closes the round by hand.
- **Should the gradebook tell apart two students who have the same name?** Here it and its download show only names, which students choose and nobody can change. It could show their addresses too, which would mean keeping those of students who have left.
- **Who takes over a class when its teacher leaves?** Here nobody does. If the teacher is disabled or made a student, the class can go on answering, but nobody can close a round or get the gradebook. An admin could be allowed to hand a class on, and could then reach its keys.
- **May the counts after closing give an answer away?** Here they do if few answered or all agreed. Hiding them then would leave an author unable to check their points.
- **Will the teacher's screen be shown to the class during the quiz?** Here it has each student's progress by name, so voiding a question shows who wrote it, as the only one whose total doesn't drop. It could show just the class's totals.
- **Should an admin's invitations end when they're disabled?** Here they still work, even one to be an admin, until someone deletes them on the People screen.

## Rules that always hold

### The quiz
1. Nobody answers their own question.
2. Until a round closes, only a question's author and the teacher can see its key, its explanation, or what the teacher said about it.
3. Until a round closes, no student can tell how a classmate answered, or whether their own answer is right.
4. A student's answering score is out of the questions that they could take: those that are approved, not voided, and written by someone else.
5. A question earns its author the most when between a third and two thirds of those who answered it got it right.
6. A voided question drops out of everyone's scores, both for answering and for writing.
7. Only the class's teacher approves, sends back or voids a question, or moves a round on.
8. A round goes from writing to answering to closed, and never back.
9. The class answers just what the teacher approved. Only its author can write a question or its key, only while the round is in writing, and never while the question is approved.
10. Only a student of the class answers, only for themselves, only an approved question, and only while the quiz is open.
11. Nobody hands in more questions than the round asks for.
12. Once a round has closed, only voiding a question can change its scores.

### Who may see and do what
- **A visitor** can create an account or sign in, and sees nothing else.
- **A student** asks to join a class with its code, and sees only its name and teacher until they're let in. They then write and answer questions. They see their own answers and scores, and after closing, every key and how many people picked each choice. They're never shown who wrote a question, or a classmate's answers or scores.
- **A teacher** creates classes, and sees and decides everything in their own, but nothing in anyone else's. They don't write or answer in their own class. They can also list the school's accounts, and invite or disable students.
- **An admin** is a teacher who also gives out roles. That doesn't open other teachers' classes to them.

## Other rules that a user would notice
- The teacher lets each student in, seeing their email address, since a second account would let an author answer their own question.
- The teacher can replace a class's code, and the old one then stops working.
- A round asks for 1 to 5 questions from each student. Its topic, instructions and that number can be changed while it's in writing, but the number can't go below what someone has handed in. A round can be deleted while it has no questions.
- A question has 2 to 6 different choices, one of which is right, and may have an explanation. Case and accents make choices different, but extra spaces and invisible characters don't.
- An author can edit or withdraw a question that's waiting or was sent back. Editing one that was sent back hands it in again.
- Sending back and voiding both need a reason. The teacher can send back an approved question until the quiz opens.
- A quiz needs at least one approved question. Those that aren't approved when it opens are left out for good. It doesn't open if a question was added, withdrawn or handed in again after being sent back while the teacher was confirming.
- The quiz is in a random order, which is the same for everyone. The teacher reviews questions, and an author sees their own, in the order that they were first handed in.
- An answer is saved as it's picked, and can be changed until the round closes.
- A question can be voided during the quiz or after closing. That can't be undone, since students may have lost their chance to answer it.
- A round scores the students who are in the class when it closes. If someone was removed before then, their answers don't count, though their approved questions stay. If they're let in again before closing, their answers count again. Someone who joins later can read the results, and has no score.
- A class's gradebook adds up the points of its closed rounds, as they stand when it's opened. Every other screen follows people's changes by itself.
- A teacher who is made a student loses their classes until they're made a teacher again.
- Teachers can rename their classes and change their own names. Students can't change theirs.
