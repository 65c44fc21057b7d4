// How saved rows agree with one another. `State.invariants` runs these functions on the rows that a
// change edits, and on all of the rows when a new release starts.
import ./state { State }

pub fn stays_within_quota(before: State, after: State) -> Bool {
  after.questions.all_new_values(
    before.questions,
    question => (question.round_id, question.author_id),
    ((round_id, author_id)) => {
      after.rounds.get(round_id) is some(round)
        and after.count_written(round_id, author_id) <= round.plan.quota
    },
  )
}

pub fn rounds_fit_their_questions(before: State, after: State) -> Bool {
  after.rounds.all_changes(before.rounds, (id, was, now) => {
    earlier = was else return true
    quota: Int = now?.plan.quota else 0  // A round that's gone has no room for any.
    if quota >= earlier.plan.quota { return true }

    questions = after.questions.all_with_key(it => it.round, id).to_list()
    questions.all(((_, question)) => after.count_written(id, question.author_id) <= quota)
  })
}
