// The mail relay of a scene, and what has been sent through it.
import server/scenarios { Checkpoint, becomes_true, checkpoint, last_as_reply, set_peer, wait }

// Brings the relay back, and waits for the letters that were held up. Returns the point just before
// they were sent.
pub fn end_outage(time_to_send: Duration = 15m) -> Checkpoint {
  since = checkpoint()
  set_peer("smtp", :ok)
  wait(time_to_send)
  since
}

pub fn subjects(name: Str, since: Checkpoint) -> List<Text> {
  sent = since.outgoing_calls("MAIL {name}@example.com")
  List.filled_by(sent.size, i => Text(last_as_reply(sent[..i + 1]).header("subject")))
}

pub fn last_letter_has(name: Str, since: Checkpoint, words: Str) -> Bool {
  last_as_reply(since.outgoing_calls("MAIL {name}@example.com")).contains(words)
}

// Returns the code in the newest mail to them, which starts with that or with a link that ends in
// it.
pub fn mailed_code(name: Str, since: Checkpoint) -> Text {
  to_them: Text = "MAIL {name.lower_ascii()}@example.com"
  expect becomes_true(20s, () => not since.outgoing_calls(to_them).is_empty())
  line = copy last_as_reply(since.outgoing_calls(to_them)).body.lines()[0]
  Text(line.cut('#').1 else line)
}
