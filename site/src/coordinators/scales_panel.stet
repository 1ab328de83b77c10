// How population and each theme are graded: by a scale, or by hand.
import calls
import icons { Icon }
import messages
import widgets/dialog
import /share/legible { shown }
import /share/plan { Plan }
import /share/scale { Scale }
import /src/scales
import ../scale_bands { ScaleBands }
import ../theme_label { ThemeLabel }
import ./scale_forms { NewScaleDialog, ScaleEditor }

pub view ScalesPanel(year: Int, plan: Plan, may_edit: Bool) {
  <p>{say(:help)}</p>
  <ul class="list scales">
    <ScaleRow
      year={year}
      theme_id={none}
      name={say(:population)}
      scale={plan.population_scale}
      may_edit={may_edit}
    >
      {say(:population)}
    </ScaleRow>
    for theme in plan.themes {
      <ScaleRow
        year={year}
        theme_id={theme.id}
        name={shown(theme.name)}
        scale={plan.theme_scales.get(theme.id)}
        may_edit={may_edit}
      >
        <ThemeLabel theme={theme}/>
      </ScaleRow>
    }
  </ul>
}

view ScaleRow(
  year: Int,
  theme_id: Text?,
  name: Text,
  scale: Scale?,
  may_edit: Bool,
  children: view(),
) {
  var is_adding = false

  <li tabindex="-1">
    <h3>children()</h3>
    if scale is some(saved) {
      <SavedScale year={year} theme_id={theme_id} name={name} scale={saved} may_edit={may_edit}/>
    } else {
      if may_edit {
        <button class="small" aria-label={say(:add_for(name))} on.click={@is_adding = true}>
          <Icon name={icons.plus}/>{say(:add)}
        </button>
      }
      <p class="about muted">{say(:by_hand)}</p>
    }
    if @is_adding {
      <NewScaleDialog year={year} theme_id={theme_id} name={name} on.close={@is_adding = false}/>
    }
  </li>
}

view SavedScale(year: Int, theme_id: Text?, name: Text, scale: Scale, may_edit: Bool) {
  live decision = calls.deciding_on(scale)
  var is_editing = false

  fn remove() {
    if await dialog.confirm(
      say(:ask_remove(name)),
      detail: say(if theme_id is none { :grades_stay } else { :figures_go }),
      accept: say(:yes),
      is_destructive: true,
    ) {
      await Server.scales.remove(year, theme_id, @decision.seen)
    }
  }

  if may_edit {
    <button class="ghost icon" aria-label={say(:change(name))} on.click={@is_editing = true}>
      <Icon name={icons.pencil}/>
    </button>
    <button class="ghost icon" aria-label={say(:remove(name))} on.click={await remove()}>
      <Icon name={icons.trash_2}/>
    </button>
  }
  <div class="about">
    <p class="muted">{say(:summary(scale.measure?.name else say(:residents), scale.source))}</p>
    <ScaleBands scale={scale}/>
  </div>
  if @is_editing {
    <ScaleEditor
      year={year}
      theme_id={theme_id}
      name={name}
      scale={scale}
      on.close={@is_editing = false}
    />
  }
}

table Say                              | text: Literal? {
  help                                 | `A scale works the grades out from published figures, and residents are shown how. Type or upload the figures with the districts.`
  population                           | `Population`
  residents                            | `Number of residents`
  by_hand                              | `No scale, so its grades are chosen by hand.`
  summary(measure: Text, source: Text) | `{measure} · Source: {source}`
  add                                  | `Add a scale`
  add_for(name: Text)                  | `Add a scale for {name}`
  change(name: Text)                   | `Edit the scale for {name}`
  remove(name: Text)                   | `Remove the scale for {name}`
  ask_remove(name: Text)               | `Remove the scale for {name}?`
  grades_stay                          | `Its grades stay, as if they had been chosen by hand.`
  figures_go                           | `Its grades stay, as if they had been chosen by hand, but every district's figure for it is dropped.`
  yes                                  | `Remove`
}

Say is translated
