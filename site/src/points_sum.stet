// A district's points for a theme, as a sum with a dot for each point.
import messages
import /share/formula { Score }
import /share/ranking { ranking_points }

pub view PointsSum(score: Score) {
  <div class="points-sum">
    <Term source="ranking" points={ranking_points(score.place)} label={say(:ranking)}/>
    <span class="sign">"+"</span>
    <Term source="population" points={score.population} label={say(:population)}/>
    <span class="sign">"+"</span>
    <Term source="shortage" points={score.shortage} label={say(:shortage)}/>
    <span class="sign">"="</span>
    <span class="term"><b>"{score.points()}"</b><small>{say(:points)}</small></span>
  </div>
}

view Term(source: Literal, points: Int, label: Str) {
  <span class="term from-{source}">
    <b>"{points}"</b>
    <span class="dots" aria-hidden="true">
      for dot in 0..points { <i></i> }
    </span>
    <small>{label}</small>
  </span>
}

table Say    | text: Literal? {
  ranking    | `ranking`
  population | `population`
  shortage   | `shortage`
  points     | `points`
}

Say is translated
