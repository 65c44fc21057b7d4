// How a round's stage is shown.
import icons { Icon }
import ../../src/rounds { Stage }

table label_of(stage: Stage) -> Str {
  :writing   => "Writing"
  :answering => "Answering"
  :closed    => "Results"
}

view StageName(stage: Stage) {
  match stage {
    :writing => <Icon name={icons.pencil}/>
    :answering => <Icon name={icons.list_checks}/>
    :closed => <Icon name={icons.trophy}/>
  }
  {label_of(stage)}
}

pub view StageBadge(stage: Stage) {
  <span class="badge" class.primary={stage is not :closed}><StageName stage={stage}/></span>
}

pub view StageSteps(current: Stage) {
  <ol class="steps" aria-label="Stages">
    for stage in Stage.all {
      <li aria-current={if stage == current { "step" }} class.reached={Int(stage) <= Int(current)}>
        <StageName stage={stage}/>
      </li>
    }
  </ol>
}
