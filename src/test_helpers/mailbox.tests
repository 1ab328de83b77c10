// Reads the mail that the server has sent in a scene.
import server/scenarios { Checkpoint, becomes_true, last_as_reply, wait }

// The address of each mail that has gone out, once there has been time for it.
pub fn recipients(since: Checkpoint) -> List<Text> {
  wait(5s)
  since.outgoing_calls("MAIL").map(mail => mail.header("to"))
}

// Returns the code in the newest mail to them, which starts with that or with a link that ends in
// it.
pub fn mailed_code(name: Str, since: Checkpoint) -> Text {
  to_them: Text = "MAIL {name.lower_ascii()}@example.com"
  expect becomes_true(20s, () => not since.outgoing_calls(to_them).is_empty())
  line = copy last_as_reply(since.outgoing_calls(to_them)).body.lines()[0]
  Text(line.cut('#').1 else line)
}
