// The dialogs that add a theme and edit one.
import editing { Draft }
import messages
import widgets/dialog
import /share/plan { Symbol, Theme }
import /src/themes
import ../format { money }
import ../layout { Field }
import ../theme_label { SymbolIcon }
import ./dialog_footer { DialogFooter }

pub view NewThemeDialog(year: Int, on.close) {
  var draft = Draft<Theme>.blank()

  <dialog.Dialog aria-label={say(:new_title)} on.close={on.close()}>
    <form
      edits={edit @draft}
      key={year}
      on.submit={
        _ = await Server.themes.add(year, form)
        await on.close()
      }
    >
      <h2>{say(:new_title)}</h2>
      <ThemeFields theme={edit @draft}/>
      <DialogFooter on.cancel={on.close()}/>
    </form>
  </dialog.Dialog>
}

pub view ThemeEditor(year: Int, theme: Theme, on.close) {
  var draft = Draft.of(theme)

  <dialog.Dialog aria-label={say(:edit_title)} on.close={on.close()}>
    <form
      edits={edit @draft}
      key={theme.id}
      on.submit={
        await Server.themes.update(year, theme.id, form)
        await on.close()
      }
    >
      <h2>{say(:edit_title)}</h2>
      <ThemeFields theme={edit @draft}/>
      <DialogFooter on.cancel={on.close()}/>
    </form>
  </dialog.Dialog>
}

view ThemeFields(edit theme: Draft<Theme>) {
  <Field label={say(:theme_name)} value={edit @theme.name} required autofocus/>
  <div>
    <Field label={say(:pot)} inputmode="decimal" value={edit @theme.pot} required/>

    // Reading the amount back with its separators shows up a missing or an extra zero.
    <small class="muted">
      if @theme.pot.value() is some(pot) { {money(pot.units)} } else { {say(:pot_hint)} }
    </small>
  </div>
  <fieldset class="symbols">
    <legend>{say(:icon)}</legend>
    for symbol in Symbol.all {
      <label title={say(symbol_name(symbol))}>
        <input
          type="radio"
          name="symbol"
          aria-label={say(symbol_name(symbol))}
          value={symbol.name}
          checked={edit @theme.symbol}
        />
        <SymbolIcon symbol={symbol}/>
      </label>
    }
  </fieldset>
}

table symbol_name(symbol: Symbol) -> Say {
  :road    => :roads
  :water   => :water
  :house   => :homes
  :health  => :health
  :school  => :schools
  :light   => :lighting
  :bus     => :transport
  :park    => :parks
  :culture => :culture
  :other   => :other
}

table Say    | text: Literal? {
  new_title  | `New theme`
  edit_title | `Edit the theme`
  theme_name | `Name`
  pot        | `Pot, in reais`
  pot_hint   | `Leave out the thousands separators, as in 1500000.00.`
  icon       | `Icon and color`
  roads      | `Roads`
  water      | `Water`
  homes      | `Homes`
  health     | `Health`
  schools    | `Schools`
  lighting   | `Lighting`
  transport  | `Transport`
  parks      | `Parks`
  culture    | `Culture`
  other      | `Other`
}

Say is translated
