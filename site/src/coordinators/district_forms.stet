// The dialogs that add a district, and edit or remove one.
import calls
import editing { Draft }
import messages
import widgets/dialog
import /share/legible { shown }
import /share/plan { District }
import /src/districts { Details }
import ../layout { Field }
import ./dialog_footer { DialogFooter }

pub view NewDistrictDialog(year: Int, on.close) {
  var draft = Draft<Details>.blank()

  <dialog.Dialog aria-label={say(:new_title)} on.close={on.close()}>
    <form
      edits={edit @draft}
      key={year}
      on.submit={
        _ = await Server.districts.add(year, form)
        await on.close()
      }
    >
      <h2>{say(:new_title)}</h2>
      <DistrictFields district={edit @draft}/>
      <DialogFooter on.cancel={on.close()}/>
    </form>
  </dialog.Dialog>
}

pub view DistrictEditor(year: Int, district: District, on.close) {
  live decision = calls.deciding_on(district)
  var draft = Draft.of(Details { name: district.name, residents: district.residents })

  fn remove() {
    question = say(:ask_remove(shown(district.name)))
    if await dialog.confirm(question, accept: say(:yes), is_destructive: true) {
      await Server.districts.remove(year, @decision.seen)
    }
  }

  <dialog.Dialog aria-label={say(:edit_title)} on.close={on.close()}>
    <form
      edits={edit @draft}
      key={district.id}
      on.submit={
        await Server.districts.update(year, district.id, form)
        await on.close()
      }
    >
      <div class="row">
        <h2>{say(:edit_title)}</h2>
        <button type="button" class="ghost danger small end" on.click={await remove()}>
          {say(:remove)}
        </button>
      </div>
      <DistrictFields district={edit @draft}/>
      <DialogFooter on.cancel={on.close()}/>
    </form>
  </dialog.Dialog>
}

view DistrictFields(edit district: Draft<Details>) {
  <Field label={say(:district_name)} value={edit @district.name} required autofocus/>
  <Field label={say(:residents)} inputmode="numeric" value={edit @district.residents} required/>
}

table Say                | text: Literal? {
  new_title              | `New district`
  edit_title             | `Edit the district`
  district_name          | `Name`
  residents              | `Number of residents`
  remove                 | `Remove it`
  ask_remove(name: Text) | `Remove {name} and its grades?`
  yes                    | `Remove`
}

Say is translated
