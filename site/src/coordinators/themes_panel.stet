// The list of themes and their pots.
import calls
import icons { Icon }
import messages
import widgets/dialog
import /share/legible { shown }
import /share/plan { Theme }
import /src/themes
import ../format { money }
import ../theme_label { ThemeLabel }
import ./theme_forms { NewThemeDialog, ThemeEditor }

pub view ThemesPanel(year: Int, themes: List<Theme>, may_edit: Bool) {
  var is_adding = false

  <div class="row">
    <p>{say(:total(themes.size, money(themes.sum(theme => theme.pot.units))))}</p>
    if may_edit {
      <button class="end" on.click={@is_adding = true}><Icon name={icons.plus}/>{say(:add)}</button>
    }
  </div>
  if themes.is_empty() { <p class="empty">{say(:empty)}</p> }
  <ul class="list pots">
    for theme in themes {
      <ThemeRow year={year} theme={theme} may_edit={may_edit}/>
    }
  </ul>
  if @is_adding {
    <NewThemeDialog year={year} on.close={@is_adding = false}/>
  }
}

view ThemeRow(year: Int, theme: Theme, may_edit: Bool) {
  live decision = calls.deciding_on(theme)
  var is_editing = false

  fn remove() {
    question = say(:ask_remove(shown(theme.name)))
    if await dialog.confirm(
      question,
      detail: say(:remove_detail),
      accept: say(:yes),
      is_destructive: true,
    ) {
      await Server.themes.remove(year, @decision.seen)
    }
  }

  <li tabindex="-1">
    <div><ThemeLabel theme={theme}/></div>
    <strong class="number">{money(theme.pot.units)}</strong>
    if may_edit {
      <button
        class="ghost icon"
        aria-label={say(:change(shown(theme.name)))}
        on.click={@is_editing = true}
      >
        <Icon name={icons.pencil}/>
      </button>
      <button
        class="ghost icon"
        aria-label={say(:remove(shown(theme.name)))}
        on.click={await remove()}
      >
        <Icon name={icons.trash_2}/>
      </button>
    }
    if @is_editing {
      <ThemeEditor year={year} theme={theme} on.close={@is_editing = false}/>
    }
  </li>
}

table Say                      | text: Literal? {
  total(count: Int, sum: Text) | `{count, plural, one {# theme} other {# themes}}, with {sum} in all`
  add                          | `Add a theme`
  empty                        | `Add the themes that assemblies can rank, such as paving, drainage or housing.`
  change(name: Text)           | `Edit {name}`
  remove(name: Text)           | `Remove {name}`
  ask_remove(name: Text)       | `Remove {name}?`
  remove_detail                | `Its pot goes too, and so does every district's grade for it.`
  yes                          | `Remove`
}

Say is translated
