// The buttons at the end of a form that's in a dialog.
import messages

pub view DialogFooter(on.cancel) {
  <footer>
    <button type="button" on.click={on.cancel()}>{say(:cancel)}</button>
    <button class="primary">{say(:save)}</button>
  </footer>
}

table Say | text: Literal? {
  cancel  | `Cancel`
  save    | `Save`
}

Say is translated
