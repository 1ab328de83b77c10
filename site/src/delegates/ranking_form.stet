// The form in which a delegate picks themes and puts them in order.
import drafts
import editing { Draft }
import icons { Icon }
import messages
import extra/sortable { Move, Sortable }
import /share/legible { shown }
import /share/formula
import /share/plan { District, Theme }
import /share/ranking { Place, Ranking, most_priorities }
import /src/demand { Demand }
import /src/rankings
import ../demand_line { demand_line }
import ../format { in_local_time, money }
import ../layout { Field }
import ../points_sum { PointsSum }
import ../theme_label { ThemeLabel }

pub view RankingForm(
  year: Int,
  themes: List<Theme>,
  demand: Demand?,
  district: District,
  saved: Ranking?,
) {
  var draft = Draft.of(saved)
  live chosen = @draft.priorities.filter_map(id => themes.first_where(it => it.id == id.text()))

  fn reorder(move: Move<Text>) {
    moved = @draft.priorities.remove(move.from.index)
    @draft.priorities.insert(move.to.index, moved)
  }

  <form
    class="columns ranking"
    edits={edit @draft}
    key={(year, district.id)}
    on.submit={await Server.rankings.save(year, district.id, form) catch e {
      fail in_local_time(e)
    }}
  >
    <section>
      <h2>{say(:on_offer)}</h2>
      <ul class="list offers">
        for theme in themes if not @chosen.has(theme) {
          <OfferRow
            theme={theme}
            demand={demand}
            district={district}
            is_full={@chosen.size >= most_priorities}
            on.add={@draft.priorities.add().set(theme.id)}
          />
        }
      </ul>
    </section>
    <section class="wide stack">
      <hgroup><h2>{say(:chosen)}</h2><p>{say(:how)}</p></hgroup>
      <Priorities
        chosen={@chosen}
        district={district}
        on.move={reorder(value)}
        on.remove={@draft.priorities.retain(id => id.text() != value)}
      />
      <Field label={say(:attendance)} inputmode="numeric" value={edit @draft.attendance}/>
      <label>{say(:note)}<textarea value={edit @draft.note}></textarea></label>
      <drafts.Autosave name="ranking {year} {district.id}"/>
      <div class="row">
        <button class="primary" disabled={@chosen.is_empty()}>{say(:send)}</button>
        <SendingStatus saved={saved} is_unchanged={@draft.value() == saved}/>
      </div>
      <p class="muted">{say(:sealed)}</p>
    </section>
  </form>
}

view OfferRow(theme: Theme, demand: Demand?, district: District, is_full: Bool, on.add) {
  <li>
    <div>
      <ThemeLabel theme={theme}/>
      if district.shortages.get(theme.id) is some(grade) {
        <small>{say(:offer(money(theme.pot.units), grade))}</small>
      }
    </div>
    <button
      type="button"
      class="small"
      aria-label={say(:add_theme(shown(theme.name)))}
      disabled={is_full}
      on.click={on.add()}
    >
      <Icon name={icons.plus}/>{say(:add)}
    </button>
    if demand is some(counted) {
      <small class="demand">{demand_line(counted, theme.id)}</small>
    }
  </li>
}

view Priorities(chosen: List<Theme>, district: District, on.move: Move<Text>, on.remove: Text) {
  if chosen.is_empty() {
    <p class="empty">{say(:empty)}</p>
  } else {
    <Sortable
      class="priorities"
      items={chosen}
      id={theme => theme.id}
      name={theme => shown(theme.name)}
      label={say(:chosen)}
      on.move={on.move(value)}
    >
      view row(theme) {
        <PriorityRow theme={theme} district={district} place={(chosen.find(theme) else 0) + 1}/>
        <button
          type="button"
          class="ghost icon"
          aria-label={say(:remove(shown(theme.name)))}
          on.click={on.remove(theme.id)}
        >
          <Icon name={icons.x}/>
        </button>
      }
    </Sortable>
  }
}

pub view PriorityRow(theme: Theme, district: District, place: Place) {
  <div class="priority">
    <strong><span class="place">"{place}. "</span><ThemeLabel theme={theme}/></strong>
    if formula.score(district, theme.id, place) is some(score) { <PointsSum score={score}/> }
  </div>
}

view SendingStatus(saved: Ranking?, is_unchanged: Bool) {
  <span role="status">
    if saved is none {
      <span class="status warning">{say(:not_sent)}</span>
    } else if is_unchanged {
      <span class="status success">{say(:sent)}</span>
    } else {
      <span class="status warning">{say(:changed)}</span>
    }
  </span>
}

table Say                      | text: Literal? {
  on_offer                     | `Themes to choose from`
  offer(pot: Text, grade: Int) | `{pot} · your shortage grade is {grade}`
  add                          | `Add`
  add_theme(name: Text)        | `Add {name}`
  chosen                       | `Your assembly's priorities`
  how                          | `Choose up to four, and drag the most wanted to the top. Your district shares only the pots that it ranks.`
  empty                        | `Add the theme that your assembly put first.`
  remove(name: Text)           | `Remove {name}`
  attendance                   | `People at the assembly (optional)`
  note                         | `A note for residents (optional)`
  send                         | `Send the ranking`
  sealed                       | `No other district or coordinator can see this until the results are published. Then everyone can.`
  not_sent                     | `Not sent yet`
  sent                         | `Sent`
  changed                      | `Your changes haven't been sent`
}

Say is translated
