// The published formula, with an example that runs the same code as a real budget does.
import messages
import /share/formula
import /share/plan { District, Grade, Pot, Theme }
import /share/ranking { Ranking }
import ../layout { Field, Layout }
import ./division_table { DivisionTable }

view FormulaScreen() at "/formula" in Layout {
  <title>{say(:title)}</title>
  <div class="banner"><hgroup><h1>{say(:title)}</h1><p>{say(:summary)}</p></hgroup></div>
  <div class="columns explainer">
    <hgroup class="card"><h2>{say(:ranking)}</h2><p>{say(:ranking_help)}</p></hgroup>
    <hgroup class="card"><h2>"+ " {say(:population)}</h2><p>{say(:population_help)}</p></hgroup>
    <hgroup class="card"><h2>"+ " {say(:shortage)}</h2><p>{say(:shortage_help)}</p></hgroup>
  </div>
  <section>
    <h2>{say(:dividing)}</h2>
    <ol>
      for i, rule in [Say.who_shares, Say.proportion, Say.leftovers, Say.unranked] key i {
        <li>{say(rule)}</li>
      }
    </ol>
  </section>
  <section><h2>{say(:try_it)}</h2><Example/></section>
}

// A place of 0 means that the district didn't rank the theme.
data Entrant { key name: Text, place: Int, population: Grade, shortage: Grade }

view Example() {
  var pot: Pot? = 1_000_000
  var entrants: List<Entrant> = [
    Entrant { name: "Beira-Rio", place: 1, population: 2, shortage: 4 },
    Entrant { name: "Centro", place: 4, population: 4, shortage: 1 },
    Entrant { name: "Morro Alto", place: 2, population: 1, shortage: 3 },
  ]

  <div class="row fields"><Field label={say(:pot)} inputmode="decimal" value={edit @pot}/></div>
  <div class="columns explainer">
    for i, entrant in @entrants { <EntrantFields entrant={edit @entrants[i]}/> }
  </div>
  if @entrants.all(it => it.place == 0) {
    <p class="alert warning">{say(:unranked)}</p>
  } else if @pot is some(pot) {
    districts = @entrants.map(as_district)
    rankings = Map.of(@entrants, it => (it.name, as_ranking(it)))
    division = formula.divide(Theme { id: theme_id, name: theme_id, pot }, districts, rankings)
    <DivisionTable division={division} districts={districts}/>
  }
}

view EntrantFields(edit entrant: Entrant) {
  <fieldset class="entrant">
    <legend>{@entrant.name}</legend>
    <select aria-label={say(:place_of(@entrant.name))} value={edit @entrant.place}>
      for place in 0..=4 { <option value="{place}">{say(:place(place))}</option> }
    </select>
    <label>
      "{say(:population)}: {@entrant.population}"
      <input type="range" min="1" max="4" value={edit @entrant.population}/>
    </label>
    <label>
      "{say(:shortage)}: {@entrant.shortage}"
      <input type="range" min="1" max="4" value={edit @entrant.shortage}/>
    </label>
  </fieldset>
}

const theme_id = "example"

fn as_district(entrant: Entrant) -> District {
  var district = District {
    id: entrant.name,
    name: entrant.name,
    residents: 1,
    population: entrant.population,
  }

  district.shortages[theme_id] = entrant.shortage
  district
}

// Made-up themes fill the other places.
fn as_ranking(entrant: Entrant) -> Ranking {
  Ranking {
    priorities: List.filled_by(4, i => if i + 1 == entrant.place {
      Text(theme_id)
    } else {
      "other {i}"
    }),
  }
}

table Say               | text: Literal? {
  title                 | `How the money is divided`
  summary               | `Each theme has a pot. For every theme that it ranks, a district adds up three numbers, and those points decide its share.`
  ranking               | `Ranking points`
  ranking_help          | `Your assembly chooses up to four themes. The first gets 4 points, the second 3, the third 2 and the fourth 1.`
  population            | `Population grade`
  population_help       | `From 1 for the districts with the fewest people, to 4 for those with the most.`
  shortage              | `Shortage grade`
  shortage_help         | `From 1 where the service is good, to 4 where it's most lacking. All grades are locked before ranking opens.`
  dividing              | `From points to money`
  who_shares            | `Only the districts that ranked a theme share its pot.`
  proportion            | `Each gets the pot × its points ÷ everyone's points, rounded down to the centavo.`
  leftovers             | `The leftover centavos go, one each, to the largest remainders. A tie goes to more points, and then by alphabetical order.`
  unranked              | `A pot that nobody ranked isn't divided.`
  try_it                | `Try it with three imaginary districts`
  pot                   | `Pot, in reais`
  place_of(place: Text) | `Priority for {place}`
  place(place: Int)     | `{place, plural, =0 {Not ranked} other {Priority #}}`
}

Say is translated
