import server/scenarios {
  Behavior, Checkpoint, checkpoint, kill, set_peer, set_peer_behavior, wait,
}
import ./main { play, restart }
import ./people
import ./test_helpers/accounts { invited }
import ./test_helpers/earlier_release { as_saved_earlier }
import ./test_helpers/mailbox { recipients }
import ./test_helpers/town { locked_town, march, ranked_town, set_clock }

with scenarios

test "a delegate who is replaced is told by whom, and until when the results wait" {
  play(() => {
    (town, since) = (ranked_town(), checkpoint())
    set_clock(march(2, "10:00"))
    town.city.appoint("Ilhas", town.other_ana.id)

    expect recipients(since) == ["ana@example.com"]
    expect since.outgoing_calls("MAIL")[0].body.lines() == [
      "Admin nomeou outra conta para representar Ilhas no seu lugar, no orçamento de 2028.",
      "",
      "O resultado não pode ser publicado antes de 05/03/2027 às 07:00:00, no horário de Brasília (UTC-03:00). Se você não concorda, procure a coordenação até lá.",
    ]
  })
}

test "emptying a seat sends one mail, and filling it sends no more" {
  play(() => {
    (town, since) = (ranked_town(), checkpoint())
    town.city.appoint("Ilhas", none)
    town.city.appoint("Ilhas", each(town.ana.id, town.other_ana.id))
    expect recipients(since) == ["ana@example.com"]
    expect since.outgoing_calls("MAIL")[0].contains("Admin retirou você da representação de Ilhas")
  })
}

test "a delegate who is disabled gets one mail" {
  play(() => {
    (town, since) = (ranked_town(), checkpoint())
    for is_disabled in [true, true, false] { town.city.set_disabled(town.bia.id, is_disabled) }
    expect recipients(since) == ["bia@example.com"]
    expect since.outgoing_calls("MAIL")[0]
      .contains("Admin desativou a sua conta, que representa Sul")
  })
}

test "no mail goes out before ranking opens, or to someone who hasn't joined" {
  play(() => {
    town = locked_town()
    invitee_id = town.city.admin.send(Server.people.invite("Leo", "leo@example.com", :delegate))
    wait(5s)
    since = checkpoint()
    town.city.appoint("Sul", invitee_id)
    town.open_and_rank(bia_sends: false)
    town.city.appoint("Sul", none)
    town.city.appoint("Ilhas", none)
    expect recipients(since) == ["ana@example.com"]
  })
}

test "a handover goes through while mail is down, and its mail follows, even after a restart" {
  play(() => {
    town = ranked_town()
    is_set_up = each(true, false)
    if is_set_up { set_peer("smtp", :down) } else { scenarios.start(["MAIL_FROM="]) }
    town.city.appoint("Ilhas", town.other_ana.id)
    expect town.city.seat_of("Ilhas").person_id == town.other_ana.id

    wait(1m)
    kill()
    since = checkpoint()
    if is_set_up { set_peer("smtp", :ok) }
    scenarios.start(["MAIL_FROM=app@example.com"])
    wait(5m)
    expect recipients(since) == ["ana@example.com"]
  })
}

test "a mail waits for a sender's address, even for more than three days" {
  play(() => {
    (town, since) = (ranked_town(), checkpoint())
    scenarios.start(["MAIL_FROM="])
    town.city.appoint("Ilhas", none)
    wait(96h)
    expect recipients(since).is_empty()

    scenarios.start(["MAIL_FROM=app@example.com"])
    wait(5m)
    expect recipients(since) == ["ana@example.com"] and not since.was_logged("gave up")
  })
}

// Each odd name, and how it reads. A line with only a dot would end the mail.
const odd_names: [(Str, Str)] = [
  ("C\r\n.\r\nC", "C . C"),
  ("C\u{0}\rC\n", "C C"),
  ("C\u{0}\rD\n", "C D"),
  ("C\r\nD", "C D"),
  ("C D\u{202e}", "C D"),
]

// A name that's typed is tidied as it's saved, so only an earlier release's gets to the mail as it
// is.
test "a coordinator's odd name doesn't scramble or break up the mail, whenever it was saved" {
  play(() => {
    (town, (odd, tidy)) = (ranked_town(), each(odd_names))
    carla = invited("carla", :coordinator, shown_as: odd)
    if each(false, true) { as_saved_earlier(db => db.names.put(carla.id, odd)) }
    since = checkpoint()
    carla.client.send(Server.people.set_disabled(town.ana.id, true))
    expect recipients(since) == ["ana@example.com"]
    mail = copy since.outgoing_calls("MAIL")[0]
    expect mail.body.lines()[0]
      == "{tidy} desativou a sua conta, que representa Ilhas, no orçamento de 2028."
    expect mail.contains("O resultado não pode ser publicado antes de")
  })
}

// Both seats are emptied while the relay answers Ana's address with this code.
fn refuse_ana(code: Int) -> Checkpoint {
  (town, since) = (ranked_town(), checkpoint())
  set_peer_behavior("smtp", Behavior { response: :status(code), path: "ana@example.com" })
  for district in ["Ilhas", "Sul"] { town.city.appoint(district, none) }
  since
}

test "a mail that's refused arrives once the relay is put right, two days and a restart later" {
  play(() => {
    since = refuse_ana(each(550, 552))
    expect recipients(since) == ["bia@example.com"]
    restart()
    wait(48h)
    set_peer_behavior("smtp", Behavior { path: "ana@example.com" })
    wait(48h)
    expect recipients(since) == ["bia@example.com", "ana@example.com"]
  })
}

fn tries(since: Checkpoint) -> Int { since.outgoing_calls("RCPT ana@example.com").size }

// The refusals that SMTP's standards give, and two that they don't.
const refusals = [
  421, 450, 451, 452, 454, 455, 499, 500, 501, 502, 503, 504, 521, 530, 535, 550, 551, 552, 553,
  554, 555, 556, 599,
]

test "whatever the relay answers, a mail is tried for three days, and holds up no other" {
  set_time_limit(3m)
  play(() => {
    since = refuse_ana(each(refusals))
    expect recipients(since) == ["bia@example.com"]
    restart()
    wait(71h + 59m)
    expect not since.was_logged("gave up")

    last_minute = checkpoint()
    wait(1h)
    expect tries(last_minute) > 0 and since.was_logged("gave up")

    afterwards = checkpoint()
    restart()
    wait(24h)
    expect tries(afterwards) == 0 and recipients(since) == ["bia@example.com"]
  })
}

test "many mails that are refused hold up no other" {
  play(() => {
    town = ranked_town()
    set_peer_behavior("smtp", Behavior {
      response: :status(each(421, 452, 530, 550)),
      path: "ana@example.com",
    })

    for turn in 0..40 { town.city.set_disabled(town.ana.id, turn % 2 == 0) }
    wait(each(0s, 1m))
    since = checkpoint()
    town.city.appoint("Sul", none)
    expect recipients(since) == ["bia@example.com"]
  })
}
