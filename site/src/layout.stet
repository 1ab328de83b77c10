// What the screens share.
import avatar { Avatar }
import drafts
import icons { Icon }
import locale
import messages
import router
import widgets/dialog
import /share/legible { as_it_reads, shown }
import ../../src/account { Viewer }
import ./sign_in { SignInAgain }

// Goes around every screen.
pub view Layout(children: view()) {
  live viewer = await Server.account.viewer()

  task live { await Server.follow_changes() }

  <title>"Partilha"</title>
  if Server.session_ended { <SignInAgain/> }

  // An invisible screen keeps its typing and its scroll position.
  <div class="shell" class.signed-out={Server.session_ended}>
    <header>
      <a class="brand" href="/"><Icon name={icons.chart_pie}/>"Partilha"</a>
      <Navigation viewer={@viewer}/>
      <div class="row"><LanguageLink/><AccountLinks viewer={@viewer}/></div>
    </header>
    <main class="flow">children()<drafts.UnsavedDrafts/></main>
  </div>
  <dialog.ConfirmDialog/>

  // The last title wins, and the screen's may be private.
  if Server.session_ended { <title>{say(:sign_in)}</title> }
}

view Navigation(viewer: Viewer?) {
  <nav>
    <NavLink section="budgets" href="/"><Icon name={icons.landmark}/>{say(:budget)}</NavLink>
    <NavLink section="formula" href="/formula">
      <Icon name={icons.calculator}/>{say(:formula)}
    </NavLink>
    if viewer?.is_coordinator == true {
      <NavLink section="manage" href="/manage">
        <Icon name={icons.sliders_horizontal}/>{say(:manage)}
      </NavLink>
      <NavLink section="people" href="/people"><Icon name={icons.users}/>{say(:people)}</NavLink>
    } else if viewer is not none {
      <NavLink section="ranking" href="/ranking">
        <Icon name={icons.list_ordered}/>{say(:ranking)}
      </NavLink>
    }
  </nav>
}

view NavLink(section: Str, children: view(), ...a) {
  live is_current = (router.segments().first() else "budgets") == section

  <a aria-current={if @is_current { "page" }} ...>
    children()
  </a>
}

view LanguageLink() {
  if locale.language() == "pt-BR" {
    <a class="button ghost" href={in_language("en")} lang="en" aria-label="English">"EN"</a>
  } else {
    <a class="button ghost" href={in_language("pt-BR")} lang="pt-BR" aria-label="Português">"PT"</a>
  }
}

// The rest of the address stays, since an invitation's code is after its #.
fn in_language(language: Str) -> Href {
  fragment = router.fragment()
  router.with_current_query(
    if fragment.is_empty() { "?lang={language}" } else { "?lang={language}#{fragment}" }
  )
}

view AccountLinks(viewer: Viewer?) {
  if viewer is some(person) {
    <a href="/account" aria-label={say(:account)} title={shown(person.name)}>
      <Avatar name={as_it_reads(person.name)}/>
    </a>
    <button class="ghost" on.click={Server.sign_out("/")}>{say(:sign_out)}</button>
  } else {
    <a class="button ghost" href="/sign-in">{say(:for_delegates)}</a>
  }
}

// An input and its label. If what's typed is refused, Stet puts the reason after the label, inside
// the div.
pub view Field(label: Str, ...input) {<div><label>{label} <input .../></label></div>}

table Say       | text: Literal? {
  budget        | `Budget`
  formula       | `The formula`
  ranking       | `Our ranking`
  manage        | `Coordinate`
  people        | `People`
  account       | `Your account`
  for_delegates | `Delegate sign-in`
  sign_in       | `Sign in again`
  sign_out      | `Sign out`
}

Say is translated
