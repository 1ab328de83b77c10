// A delegate's own district and its ranking.
import calls { Edit }
import server/backend { Tx, User }
import server/private_rows { Private }
import ../share/ranking { Ranking }
import ./access
import ./record
import ./state { SentRanking, State }

// With `sent_at` and no `ranking`, another account sent the district's ranking, and it's sealed.
pub data Assignment { year: Int, district_id: Text, ranking: Ranking?, sent_at: Moment? }

// This is none for someone who has no district in the newest budget.
export query mine(user: User, db: State) -> Assignment? {
  year = try db.latest_year()
  district_id = try db.district_of(year, user.id)
  Assignment {
    year,
    district_id,
    ranking: access.own_ranking(db, user, year, district_id),
    sent_at: record.last_send(db, year, district_id)?.at,
  }
}

// The page names the district, so that a delegate who has just been moved to another can't save
// one assembly's choices as the other's. The edit begins from none unless they sent the last one.
export mutation save(
  user: User,
  edit db: State,
  edit tx: Tx,
  year: Int,
  district_id: Text,
  change: Edit<Ranking?>,
) -> Ranking? {
  plan = access.plan_to_rank(db, tx, year, district_id)
  typed = change.over(access.own_ranking(db, user, year, district_id))
    else fail calls.invalid("Choose from one to four different themes.")
  if not plan.has_themes(typed.priorities) {
    fail calls.invalid("One of those themes isn't in this year's budget.")
  }

  district = plan.district(district_id) else panic("a delegate's district is in the plan")
  sent = SentRanking { ranking: typed, at: tx.now }
  db.rankings.put((year, district_id), Private(district_id, sent))
  record.add(edit db, edit tx, year, :ranked(district.name))
  typed
}
