// A delegate's own district and its ranking.
import calls { Edit }
import server/backend { Tx, User }
import server/private_rows { Private }
import ../share/ranking { Ranking }
import ./access
import ./record
import ./state { SentRanking, State }

// With `sent_at` and no `ranking`, another account sent the district's ranking, and it's sealed.
pub data Assignment { year: Int, district_id: Text, ranking: Ranking?, sent_at: Moment? }

// This is none for someone who has no district in the newest budget.
export query mine(user: User, db: State) -> Assignment? {
  year = try db.latest_year()
  district_id = try db.district_of(year, user.id)
  Assignment {
    year,
    district_id,
    ranking: access.own_ranking(db, user, year, district_id),
    sent_at: record.last_send(db, year, district_id)?.at,
  }
}

// The page names the district, so that a delegate who has just been moved to another can't save
// one assembly's choices as the other's. The edit begins from none unless they sent the last one.
export mutation save(
  user: User,
  edit db: State,
  edit tx: Tx,
  year: Int,
  district_id: Text,
  change: Edit<Ranking?>,
) -> Ranking? {
  plan = access.plan_to_rank(db, tx, year, district_id)
  check_send_limit(db, tx)
  typed = change.over(access.own_ranking(db, user, year, district_id))
    else fail calls.invalid("Choose from one to four different themes.")
  if not plan.has_themes(typed.priorities) {
    fail calls.invalid("One of those themes isn't in this year's budget.")
  }

  district = plan.district(district_id) else panic("a delegate's district is in the plan")
  sent = SentRanking { ranking: typed, at: tx.now }
  db.rankings.put((year, district_id), Private(district_id, sent))
  record.add(edit db, edit tx, year, :ranked(district.name))
  typed
}

const most_sends = 20
const send_period = 24h

// Each send adds a lasting entry to the public record, which a flood of them would bury.
fn check_send_limit(db: State, tx: Tx) {
  sends = db.record.all_with_key(it => it.senders, tx.user_id).values()
  counted = sends.filter(send => tx.now < send.at + send_period)
  if counted.size < most_sends { return }

  // An earlier release may have let more in, so the oldest isn't always the one to wait for.
  blocking = counted.map(send => send.at).sorted()[counted.size - most_sends]
  fail calls.invalid(`The limit is 20 sends in 24 hours. You can send again on {time}.`)
    .with_value("time", "{blocking + send_period}")
}
