// What the server saves, and the rules that it follows. Rows are held in memory, and each change is
// synced to a log on disk before the reply is sent.
import server/members
import server/private_rows { Private }
import server/saved_state
import server/store
import ../share/limits { idle_limit }
import ./closed_rounds
import ./invariants
import ./roles { Role }
import ./rules

// A form shows the message that follows each `where`.
pub type UserName = Text
  where not it.is_blank() and it.char_count() <= 100, "Enter a name of up to 100 characters."

pub type ClassName = Text
  where not it.is_blank() and it.char_count() <= 60, "Enter a name of up to 60 characters."

// Students ask to join with `code`.
pub data Class { name: ClassName, teacher_id: Text, code: Text }

pub data ClassIndexes { teacher: store.Index<Text>, code: store.Index<Text> }

pub ClassIndexes is store.Indexes<Text, Class> {
  fn add_keys(edit self, _id: Text, class: Class) {
    @teacher.add(class.teacher_id)
    @code.add_unique(class.code)
  }
}

// A student's place in a class, or their request for one.
pub data Enrollment { is_admitted: Bool }

// Earlier releases saved the student's address here. It's in `State.emails` now.
pub Enrollment is store.Row { removed = ["email"] }

pub data EnrollmentIndexes { student: store.Index<Text> }

pub EnrollmentIndexes is store.Indexes<(Text, Text), Enrollment> {
  fn add_keys(edit self, key: (Text, Text), _enrollment: Enrollment) { @student.add(key.1) }
}

pub type Topic = Text
  where not it.is_blank() and it.char_count() <= 80, "Enter a topic of up to 80 characters."

pub type Paragraph = Text where it.char_count() <= 1_000, "Keep this to 1,000 characters."
pub type Quota = Int where 1 <= it <= 5, "Ask for 1 to 5 questions."

// `quota` is how many questions each student may hand in.
pub data Plan { topic: Topic, instructions: Paragraph, quota: Quota = 2 }

pub type Stage = writing | answering | closed

// `closing_roster` has the students who were in the class when the round closed.
pub data Round { class_id: Text, plan: Plan, stage: Stage, closing_roster: List<Text> = [] }

pub data RoundIndexes { class: store.Index<Text> }

pub RoundIndexes is store.Indexes<Text, Round> {
  fn add_keys(edit self, _id: Text, round: Round) { @class.add(round.class_id) }
}

pub type Prompt = Text
  where not it.is_blank() and it.char_count() <= 500, "Write a question of up to 500 characters."

pub type ChoiceText = Text where it.char_count() <= 200, "Keep a choice to 200 characters."

pub type Status = waiting | sent_back | approved | voided

// `teacher_note` says why it was sent back or voided. `handed_in_at` would give its author away, so
// it only orders the teacher's list and the author's.
pub data Question {
  round_id: Text,
  author_id: Text,
  prompt: Prompt,
  choices: List<ChoiceText>,
  status: Status = :waiting,
  teacher_note: Text = "",
  handed_in_at: Moment = Moment.epoch(),
}

// A draft is still in its author's hands, and isn't part of the quiz.
pub fn Question.is_draft(self) -> Bool { @status is :waiting | :sent_back }

// `author` has the round's id and the author's.
pub data QuestionIndexes { round: store.Index<Text>, author: store.Index<(Text, Text)> }

pub QuestionIndexes is store.Indexes<Text, Question> {
  fn add_keys(edit self, _id: Text, question: Question) {
    @round.add(question.round_id)
    @author.add((question.round_id, question.author_id))
  }
}

// `choice` is the right answer's position among its question's choices.
pub data Key { choice: Int, explanation: Paragraph }

pub type Reason = Text
  where not it.is_blank() and it.char_count() <= 500, "Give a reason of up to 500 characters."

// The teacher's latest word on which choices are right, in place of the author's key. `revision`
// counts the question's corrections, so that one which is undone by the next still shows.
pub data Correction { right_choices: List<Int>, reason: Reason, revision: Int }

pub type Ruling = corrected | voided | kept

// `reason` is a copy of what the teacher said at the time, so that later decisions leave it alone.
pub data Settlement { ruling: Ruling, reason: Reason }

// It's open until it has a `settlement`. `id` tells it from one that its student withdrew.
pub data Challenge { id: Text, reason: Reason, settlement: Settlement? = none }

// The ids of the round, the question and the student.
pub type ChallengeKey = (Text, Text, Text)

pub data ChallengeIndexes { open_in_round: store.Index<Text> }

pub ChallengeIndexes is store.Indexes<ChallengeKey, Challenge> {
  fn add_keys(edit self, key: ChallengeKey, challenge: Challenge) {
    if challenge.settlement is none { @open_in_round.add(key.0) }
  }
}

pub type State {
  pub names: store.Table<Text, UserName> = store.Table(),  // by user id

  // The address of everyone who has asked to join a class, by user id. A query that read the
  // accounts instead couldn't take `db`, and would be run every two seconds for each open page.
  pub emails: store.Table<Text, Text> = store.Table(),

  pub classes: store.Table<Text, Class, store.InMemory, ClassIndexes> = store.Table(),

  // By class id and student id.
  pub enrollments: store.Table<(Text, Text), Enrollment, store.InMemory, EnrollmentIndexes> =
    store.Table(),

  pub rounds: store.Table<Text, Round, store.InMemory, RoundIndexes> = store.Table(),
  pub questions: store.Table<Text, Question, store.InMemory, QuestionIndexes> = store.Table(),
  pub keys: store.Table<Text, Private<Key>> = store.Table(),                // by question id
  pub corrections: store.Table<Text, Private<Correction>> = store.Table(),  // by question id

  // The position of the choice that was picked, by question id and student id.
  pub answers: store.Table<(Text, Text), Private<Int>> = store.Table(),

  pub challenges: store.Table<ChallengeKey, Challenge, store.InMemory, ChallengeIndexes> =
    store.Table(),

  // There's a row for each student who is excused, by round id and student id.
  pub excuses: store.Table<(Text, Text), ()> = store.Table(),
}

pub State is store.Tables

// The rules and the mutations both call this and the next, so only these claims would notice a slip
// in them.
pub fn State.is_teacher_of(self, class_id: Str, user_id: Str) -> Bool {
  claim result == (@classes.row(class_id)?.teacher_id == user_id)

  @classes.get(class_id) is some(class) and class.teacher_id == user_id
}

pub fn State.is_student_of(self, class_id: Str, user_id: Str) -> Bool {
  claim result == (@enrollments.row((class_id, user_id))?.is_admitted == true)

  @enrollments.get((class_id, user_id)) is some(enrollment) and enrollment.is_admitted
}

pub fn State.student_ids(self, class_id: Str) -> List<Text> {
  claim every id: Text {
    result.has(id) == (@enrollments.row((class_id, id))?.is_admitted == true)
  }

  claim result.all_distinct(id => id)

  keys = @enrollments.all().under(class_id).keys()
  prove every key in keys { key.0 == class_id }
  prove keys.all_distinct(key => key)
  prove every j in 0..keys.size {
    every i in 0..j { keys[i].1 != keys[j].1 }
  }

  everyone = keys.map(((_, id)) => id)
  prove everyone.all_distinct(id => id)
  everyone.filter(id => @is_student_of(class_id, id))
}

pub fn State.is_excused(self, round_id: Str, student_id: Str) -> Bool {
  claim result == (@excuses.row((round_id, student_id)) is not none)

  @excuses.has((round_id, student_id))
}

// These students have a row in the round's tables, even if they're excused.
pub fn State.students_in(self, round: Round) -> List<Text> {
  if round.stage is :closed { round.closing_roster } else { @student_ids(round.class_id) }
}

// These students get scores, and only their answers count.
pub fn State.students_to_score(self, round_id: Str, round: Round) -> List<Text> {
  @students_in(round).filter(id => not @is_excused(round_id, id))
}

pub fn State.count_written(self, round_id: Str, author_id: Str) -> Int {
  @questions.count_by(it => it.author, (round_id, author_id))
}

pub const database = saved_state.Database<State>.new()

// Users sign in with an email address that they've shown is theirs. Their session is in a cookie.
pub const store_options: saved_state.Options = saved_state.Options {
  members: members.Options {
    token_transport: :cookie,
    idle_timeout: idle_limit,
    names: :confirmed_emails,
    // This lets an admin who leaves be removed by another.
    top_role: Role.admin.rank(),
  },
}

pub State is saved_state.Stored {
  keeps_members = true
  keeps_jobs = true
  staff_role = Role.teacher.rank()  // The lowest rank for an export that takes `Staff`.

  // This runs after every change, and if a rule is broken, nothing is saved. Each `proved require`
  // shows that no mutation ever breaks its rule.
  fn rules(before: State, after: State, edit tx: saved_state.Tx) {
    // A new table won't compile until it's listed here, as a reminder to give it a rule.
    State {
      names,
      emails: _,
      classes: _,
      enrollments: _,
      rounds: _,
      questions: _,
      keys: _,
      corrections: _,
      answers: _,
      challenges: _,
      excuses: _,
    } = after

    only_own_name = names.all_changes(before.names, (user_id, _, _) => user_id == tx.user_id)
    tx.guard_rule(
      "only a teacher can set someone else's name",
      only_own_name or tx.role >= Role.teacher.rank(),
    )

    kept_emails = tx.keeps_rule(
      "a student's address is saved as they ask to join, and is kept",
      rules.emails_are_kept(before, after),
    )
    proved require kept_emails

    kept_classes = tx.keeps_rule(
      "only its teacher changes a class",
      rules.teachers_own_classes(before, after, tx.user_id),
    )
    proved require kept_classes

    kept_rosters = tx.keeps_rule(
      "only its teacher lets someone into a class, or removes them",
      rules.teachers_keep_rosters(before, after, tx.user_id),
    )
    proved require kept_rosters

    kept_teachers_out = tx.keeps_rule(
      "a teacher doesn't join their own class",
      rules.teachers_never_enroll(before, after),
    )
    proved require kept_teachers_out

    kept_rounds = tx.keeps_rule(
      "only its teacher changes a round, and it never goes back",
      rules.rounds_move_forward(before, after, tx.user_id),
    )
    proved require kept_rounds

    kept_closing_roster = tx.keeps_rule(
      "a round closes with just the students who are in its class",
      rules.closes_with_whole_class(before, after),
    )
    proved require kept_closing_roster

    kept_wording = tx.keeps_rule(
      "only its author writes a question or its key, and only while it's a draft",
      rules.authors_write_drafts(before, after, tx.user_id),
    )
    proved require kept_wording

    kept_decisions = tx.keeps_rule(
      "only the teacher decides on a question",
      rules.teachers_decide(before, after, tx.user_id),
    )
    proved require kept_decisions

    kept_notes = tx.keeps_rule(
      "only the teacher changes a question's note, and only as they decide on it",
      rules.teachers_write_notes(before, after, tx.user_id),
    )
    proved require kept_notes

    kept_authors_out =
      tx.keeps_rule("nobody answers their own question", rules.authors_never_answer(before, after))
    proved require kept_authors_out

    kept_answers = tx.keeps_rule(
      "a student answers only for themselves, and only in an open quiz",
      rules.students_answer_open_quizzes(before, after, tx.user_id),
    )
    proved require kept_answers

    kept_corrections = tx.keeps_rule(
      "only the teacher corrects a key, and only of a question that counts in a quiz",
      rules.teachers_correct_keys(before, after, tx.user_id),
    )
    proved require kept_corrections

    kept_challenges = tx.keeps_rule(
      "a student makes or withdraws only their own challenge, and the teacher settles it for good",
      rules.challenges_are_settled_once(before, after, tx.user_id),
    )
    proved require kept_challenges

    kept_excuses = tx.keeps_rule(
      "only the teacher excuses a student or takes that back, and only until the round closes",
      rules.teachers_excuse_students(before, after, tx.user_id),
    )
    proved require kept_excuses

    // This follows from the rules above, so it needs no check of its own.
    if not tx.skips_proof {
      proved require closed_rounds.stay_as_they_were(before, after)
    }
  }

  // These are proved in the same way. A new release also checks them on the rows that it finds.
  fn invariants(before: State, after: State, edit checks: saved_state.Checks) {
    kept_quota = checks.keeps_rule(
      "nobody hands in more questions than the round asks for",
      invariants.stays_within_quota(before, after),
    )
    proved require kept_quota

    kept_room = checks.keeps_rule(
      "a round isn't deleted, or made to ask for fewer, from under its questions",
      invariants.rounds_fit_their_questions(before, after),
    )
    proved require kept_room

    kept_keys = checks.keeps_rule(
      "each question has a key, which is one of its choices",
      invariants.questions_have_keys(
        before,
        after,
        key => key.read(private_rows.read_as(key.owner))?.choice,
      ),
    )
    proved require kept_keys

    kept_choices = checks.keeps_rule(
      "each answer is one of the choices of a classmate's question",
      invariants.answers_are_choices(
        before,
        after,
        (answer, student_id) => answer.read(private_rows.read_as(student_id)),
      ),
    )
    proved require kept_choices

    kept_right_choices = checks.keeps_rule(
      "a correction makes some of its question's choices right, and not all",
      invariants.corrections_are_choices(
        before,
        after,
        correction => correction.read(private_rows.read_as(correction.owner))?.right_choices,
      ),
    )
    proved require kept_right_choices

    proved require if invariants.every_key_fits(before) and checks.have_passed() {
      invariants.every_key_fits(after)
    }

    proved require if invariants.every_answer_fits(before) and checks.have_passed() {
      invariants.every_answer_fits(after)
    }

    proved require if invariants.every_correction_fits(before) and checks.have_passed() {
      invariants.every_correction_fits(after)
    }
  }
}
