// A district's grades, each with its reason.
import locale
import messages
import /share/plan { District, Grade, Plan }
import /share/scale { Scale }
import ../grade_table { GradeBadge }
import ../scale_bands { ScaleBands }
import ../theme_label { ThemeLabel }

pub view GradeReasons(plan: Plan, district: District) {
  <section>
    <hgroup><h2>{say(:grades)}</h2><p>{say(:grades_help)}</p></hgroup>
    <ul class="list reasons">
      <Reason
        grade={district.population}
        scale={plan.population_scale}
        figure={locale.number(district.residents)}
      >
        {say(:population)}
      </Reason>
      for theme in plan.themes {
        <Reason
          grade={district.shortages.get(theme.id)}
          scale={plan.theme_scales.get(theme.id)}
          figure={district.figures.get(theme.id).map(it => locale.number(it))}
        >
          <ThemeLabel theme={theme}/>
        </Reason>
      }
    </ul>
  </section>
}

view Reason(grade: Grade?, scale: Scale?, figure: Text?, children: view()) {
  <li class="reason">
    <h3>children()</h3>
    <GradeBadge grade={grade}/>
    <div class="why">
      if scale is some(published) {
        <p>
          "{published.measure?.name else say(:residents)}: "
          <strong>{figure else say(:no_figure)}</strong>
        </p>
        <p class="muted">{say(:source(published.source))}</p>
        <ScaleBands scale={published} own={grade}/>
      } else {
        <p class="muted">
          {say(if grade is none { :not_chosen } else { :chosen })}
        </p>
      }
    </div>
  </li>
}

table Say              | text: Literal? {
  grades               | `This district's grades`
  grades_help          | `Each is from 1 to 4. More people, or a worse shortage of a service, means a higher grade.`
  population           | `Population`
  residents            | `Number of residents`
  no_figure            | `no figure yet`
  source(source: Text) | `Source: {source}`
  chosen               | `The coordinator chose this grade.`
  not_chosen           | `The coordinator hasn't chosen this grade yet.`
}

Say is translated
