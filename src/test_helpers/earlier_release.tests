// Stands in for an earlier release, which saved rows that today's mutations wouldn't.
import system { FakeEnv }
import server/members
import server/saved_state
import server/scenarios { kill, main_host, start }
import ../record { Entry, Event }
import ../roles { Role }
import ../state { database, State }
import ./sample_state { sample }

// Stops the server, changes its data, and starts it again. The rules only let a coordinator do
// that, so the change is part of adding another admin, and works once in a scene.
pub fn as_saved_earlier(change: pure fn(edit State)) {
  kill()
  main_host().run_function(() => {
    vars = Map.of(
      [("EMAIL", "earlier@example.com"), ("PASSWORD", "a-password")],
      ((name, value)) => (Text(name), Text(value)),
    )
    with Env = FakeEnv { vars }, saved_state.Store = database.open(state.store_options) {
      members.add_admin_from_env_with(
        "EMAIL",
        "PASSWORD",
        database,
        Role.admin.rank(),
        (draft, _) => change(edit draft.state),
      )
      database.close()
    }
  })

  start([])
}

// Ana and Davi are both called Ana. Each event is a minute after the last, and only Ana sends. The
// entries' ids sort after the districts'.
pub fn with_old_record(events: [Event]) -> State {
  var db = sample(:ranking(Moment.epoch() + 240h))
  for (id, name) in [("ana", "Ana"), ("davi", "Ana"), ("bia", "Bia")] { db.names.put(id, name) }
  for i, event in events {
    (author_id, author) = if event is :ranked(_) { ("ana", "Ana") } else { ("carla", "Carla") }
    entry = Entry { at: Moment.epoch() + 1m * i, author_id, author, event }
    db.record.insert((2028, "later {i.zero_pad(4)}"), entry)
  }

  db
}
