// The link to a year's spreadsheet of figures.
import icons { Icon }
import messages

pub view FiguresLink(year: Int) {
  <a class="button" href="/budgets/{year}/figures.csv" rel="external">
    <Icon name={icons.download}/>{say(:download)}
  </a>
}

table Say  | text: Literal? {
  download | `Download the figures`
}

Say is translated
