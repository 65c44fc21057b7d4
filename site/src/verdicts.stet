// How a question's verdict is shown, by itself and among the rest of its round.
import icons { Icon }
import ../../share/sweet_spot { Tally, Verdict }
import ../../src/results { QuestionResult }

table label_of(verdict: Verdict) -> Str {
  :unanswered => "Unanswered"
  :too_hard   => "Too hard"
  :sweet_spot => "Sweet spot"
  :too_easy   => "Too easy"
}

pub view VerdictBadge(verdict: Verdict) {
  <span class="badge verdict" class.sweet={verdict is :sweet_spot}>
    if verdict is :sweet_spot { <Icon name={icons.target}/> }
    {label_of(verdict)}
  </span>
}

table Zone | verdict: Verdict | range: Str {
  hard     | :too_hard        | "Under ⅓ right"
  sweet    | :sweet_spot      | "⅓ to ⅔ right"
  easy     | :too_easy        | "Over ⅔ right"
}

const columns_per_zone = 4

// A question on a zone's upper edge, such as one that everyone got right, goes in its last column.
fn column_in(zone: Zone, tally: Tally) -> Int? {
  if tally.verdict() != zone.verdict { return none }
  overall = tally.right * Zone.all.size * columns_per_zone / tally.respondents
  min(overall - Int(zone) * columns_per_zone, columns_per_zone - 1)
}

expect column_in(:hard, Tally { right: 0, respondents: 3 }) == 0
expect column_in(:hard, Tally { right: 1, respondents: 3 }) is none
expect column_in(:sweet, Tally { right: 1, respondents: 3 }) == 0
expect column_in(:sweet, Tally { right: 1, respondents: 2 }) == 2
expect column_in(:sweet, Tally { right: 2, respondents: 3 }) == 3
expect column_in(:easy, Tally { right: 3, respondents: 3 }) == 3

// A dot plot of the questions that count, from the hardest to the easiest. Each dot is a link to
// its question.
pub view Spectrum(questions: List<QuestionResult>) {
  live counted = questions.filter(it => it.submission.status is :approved)

  <div class="spectrum">
    for zone in Zone.all {
      <div class="zone {zone.name}" role="group" aria-label={label_of(zone.verdict)}>
        <div class="piles">
          for column in 0..columns_per_zone {
            <div class="pile">
              for question in @counted if column_in(zone, question.tally) == column {
                <Dot question={question}/>
              }
            </div>
          }
        </div>
        <ZoneLabel zone={zone}/>
      </div>
    }
  </div>
}

view Dot(question: QuestionResult) {
  <a
    class="dot"
    class.own={question.is_own}
    href="#question-{question.number}"
    aria-label="Question {question.number}"
    title={question.submission.wording.prompt}
  >
    "{question.number}"
  </a>
}

// The three zones with no questions in them, to explain the points.
pub view PointsGuide() {
  <div class="spectrum guide">
    for zone in Zone.all {
      <div class="zone {zone.name}"><ZoneLabel zone={zone}/></div>
    }
  </div>
}

view ZoneLabel(zone: Zone) {
  <strong>{label_of(zone.verdict)}</strong>
  <small>{zone.range}</small>
  <small class="points">{zone.verdict.points().with_noun("point", "points")}</small>
}
