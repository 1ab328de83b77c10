// The dialogs that add a scale and edit one.
import editing { Draft }
import messages
import widgets/dialog
import /share/scale { Scale }
import /src/scales
import ../layout { Field }
import ./dialog_footer { DialogFooter }

// With no theme, the scale is population's.
pub view NewScaleDialog(year: Int, theme_id: Text?, name: Text, on.close) {
  var draft = Draft<Scale>.blank().preset((edit new) => new.measure.switch(theme_id is not none))

  fn add(typed: Scale) {
    if await dialog.confirm(
      say(:ask_add(name)),
      detail: say(:add_detail),
      accept: say(:yes),
      is_destructive: true,
    ) {
      await Server.scales.add(year, theme_id, typed)
      await on.close()
    }
  }

  <dialog.Dialog aria-label={say(:title(name))} on.close={on.close()}>
    <form edits={edit @draft} key={theme_id else "population"} on.submit={await add(form)}>
      <h2>{say(:title(name))}</h2>
      <ScaleFields scale={edit @draft} is_for_theme={theme_id is not none}/>
      <DialogFooter on.cancel={on.close()}/>
    </form>
  </dialog.Dialog>
}

pub view ScaleEditor(year: Int, theme_id: Text?, name: Text, scale: Scale, on.close) {
  var draft = Draft.of(scale)

  <dialog.Dialog aria-label={say(:title(name))} on.close={on.close()}>
    <form
      edits={edit @draft}
      key={theme_id else "population"}
      on.submit={
        await Server.scales.update(year, theme_id, form)
        await on.close()
      }
    >
      <h2>{say(:title(name))}</h2>
      <ScaleFields scale={edit @draft} is_for_theme={theme_id is not none}/>
      <DialogFooter on.cancel={on.close()}/>
    </form>
  </dialog.Dialog>
}

view ScaleFields(edit scale: Draft<Scale>, is_for_theme: Bool) {
  if is_for_theme {
    <Field label={say(:measure)} value={edit @scale.measure.name} required autofocus/>
    <label>
      {say(:direction)}
      <select value={edit @scale.measure.more_need}>
        <option value="higher">{say(:higher)}</option>
        <option value="lower">{say(:lower)}</option>
      </select>
    </label>
  }
  <fieldset class="cuts" name="cuts">
    <Field label={say(:first)} inputmode="decimal" value={edit @scale.cuts.first} required/>
    <Field label={say(:second)} inputmode="decimal" value={edit @scale.cuts.second} required/>
    <Field label={say(:third)} inputmode="decimal" value={edit @scale.cuts.third} required/>
  </fieldset>
  <small class="muted">{say(:cuts_hint)}</small>
  <Field label={say(:source)} value={edit @scale.source} required/>
}

table Say             | text: Literal? {
  title(name: Text)   | `The scale for {name}`
  measure             | `What's measured`
  direction           | `More need is shown by`
  higher              | `Higher figures`
  lower               | `Lower figures`
  first               | `First cut`
  second              | `Second cut`
  third               | `Third cut`
  cuts_hint           | `Go from the lowest to the highest, and leave out the thousands separators, as in 25000 or 0.5.`
  source              | `Source`
  ask_add(name: Text) | `Grade {name} by this scale?`
  add_detail          | `The grades that were chosen by hand there will be dropped. Each will come from the district's figure, and be missing until there is one.`
  yes                 | `Add the scale`
}

Say is translated
