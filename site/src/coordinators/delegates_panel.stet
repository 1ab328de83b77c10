// Each district's delegate, and the dialog that appoints one.
import calls
import locale
import messages
import widgets/dialog
import /share/legible { shown }
import /share/plan { District }
import /src/budgets { Budget }
import /src/delegates { Seat }
import /src/people { Person }
import /src/state { UserName }
import ../layout { Field }
import ./dialog_footer { DialogFooter }

pub view DelegatesPanel(budget: Budget) {
  live seats = Server.delegates.seats(budget.year)
  live everyone = Server.people.list()

  if budget.plan.districts.is_empty() { <p class="empty">{say(:empty)}</p> }
  if @seats is some(seats) and @everyone is some(everyone) {
    free = available(everyone, seats)
    <ul class="list seats">
      for seat in seats {
        district = budget.plan.district(seat.district_id) else continue
        <SeatRow
          seat={seat}
          district={district}
          holder={everyone.first_where(it => it.id == seat.person_id)}
          free={free}
        />
      }
    </ul>
  }
}

fn available(everyone: [Person], seats: [Seat]) -> List<Person> {
  var free = everyone.filter(person => {
    person.role is :delegate
      and not person.is_disabled
      and seats.all(it => it.person_id != person.id)
  })

  locale.sort_by(edit free, person => person.name)
  free
}

view SeatRow(seat: Seat, district: District, holder: Person?, free: List<Person>) {
  live decision = calls.deciding_on(seat)
  var is_choosing = false

  <li>
    <div>
      <strong>{shown(district.name)}</strong>
      <small>
        if holder is some(person) {
          "{shown(person.name)} · {person.email}"
        } else {
          {say(:nobody)}
        }
      </small>
    </div>
    if holder?.is_disabled == true {
      <span class="badge danger">{say(:disabled)}</span>
    } else if holder?.is_invited == true {
      <span class="badge warning">{say(:invited)}</span>
    }
    <button
      class="small"
      aria-label={say(:choose_for(shown(district.name)))}
      on.click={@is_choosing = true}
    >
      {say(:choose)}
    </button>
    if @is_choosing {
      <AppointDialog
        district={shown(district.name)}
        holder={holder}
        free={free}
        on.choose={
          await Server.delegates.appoint(@decision.seen, value)
          @is_choosing = false
        }
        on.close={@is_choosing = false}
      />
    }
  </li>
}

view AppointDialog(district: Str, holder: Person?, free: List<Person>, on.choose: Text?, on.close) {
  fn choose(person_id: Text?) { await on.choose(person_id) }

  fn invite(name: UserName, email: Text) {
    await on.choose(await Server.people.invite(name, email, :delegate))
  }

  <dialog.Dialog aria-label={say(:title(district))} on.close={on.close()}>
    <div class="stack">
      // allow(unchecked-edit): the row sends the seat as it was seen, and the server checks that.
      <form on.submit={await choose(form)}>
        <h2>{say(:title(district))}</h2>
        <label>
          {say(:existing)}
          <select name="person_id" value={holder?.id else ""}>
            <option value="">{say(:nobody)}</option>
            if holder is some(person) { <PersonOption person={person}/> }
            for person in free { <PersonOption person={person}/> }
          </select>
        </label>
        <DialogFooter on.cancel={on.close()}/>
      </form>
      <hr/>
      <form on.submit={await invite(form)}>
        <h3>{say(:someone_new)}</h3>
        <Field label={say(:their_name)} name="name" required autocomplete="off"/>
        <Field label={say(:their_email)} name="email" type="email" required autocomplete="off"/>
        <footer><button>{say(:invite)}</button></footer>
      </form>
    </div>
  </dialog.Dialog>
}

view PersonOption(person: Person) {
  <option value={person.id}>"{shown(person.name)} ({person.email})"</option>
}

table Say                 | text: Literal? {
  empty                   | `Add the districts first, and then give each one a delegate.`
  nobody                  | `No delegate`
  disabled                | `Account disabled`
  invited                 | `Invitation not accepted yet`
  choose                  | `Choose`
  choose_for(place: Text) | `Choose a delegate for {place}`
  title(place: Text)      | `The delegate of {place}`
  existing                | `Someone with an account`
  someone_new             | `Or invite someone new`
  their_name              | `Their name`
  their_email             | `Their email`
  invite                  | `Invite and appoint`
}

Say is translated
