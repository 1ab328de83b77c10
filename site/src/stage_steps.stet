// Shows how far a budget has come.
import icons { Icon }
import messages
import /src/round { Stage }

pub view StageSteps(stage: Stage) {
  live current = position(stage)

  <ol class="steps" aria-label={say(:stages)}>
    for i, step in [Say.grading, Say.locked, Say.ranking, Say.published] key i {
      <li class.done={i < @current} aria-current={if i == @current { "step" }}>
        <span class="mark" aria-hidden="true">
          if i < @current { <Icon name={icons.check}/> } else { "{i + 1}" }
        </span>
        <span class="words">{say(step)}</span>
      </li>
    }
  </ol>
}

table position(stage: Stage) -> Int {
  :grading    => 0
  :locked     => 1
  :ranking(_) => 2
  :published  => 3
}

table Say   | text: Literal? {
  stages    | `Stages`
  grading   | `Districts are graded`
  locked    | `Grades are locked`
  ranking   | `Assemblies rank`
  published | `Money is divided`
}

Say is translated
