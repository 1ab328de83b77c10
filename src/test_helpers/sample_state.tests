// A State that's built by hand, for the tests that need no server.
import server/private_rows { Private }
import ../../share/plan { District, Plan, Theme }
import ../../share/ranking { Ranking }
import ../round { Round, Stage }
import ../state { SentRanking, State }

// Ana is the delegate of Ilhas, and Bia of Centro.
pub fn sample(stage: Stage) -> State {
  ilhas = District {
    id: "ilhas",
    name: "Ilhas",
    residents: 50,
    population: 1,
    shortages: Map.of(["paving"], id => (Text(id), 3)),
  }

  plan = Plan {
    themes: [Theme { id: "paving", name: "Paving", pot: 100 }],
    districts: [District { ..ilhas, id: "centro", name: "Centro" }, ilhas],
  }

  var db = State {}
  db.rounds.put(2028, Round { stage, plan })
  db.delegates.put((2028, "ilhas"), "ana")
  db.delegates.put((2028, "centro"), "bia")
  db
}

pub fn rank(edit db: State, district_id: Str, theme_id: Str = "paving") {
  sent = SentRanking { ranking: Ranking { priorities: [theme_id] }, at: Moment.epoch() }
  db.rankings.put((2028, district_id), Private(district_id, sent))
}
