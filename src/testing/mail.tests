// What a scene reads from the mail. Each of these waits for the queue to empty.
import server/scenarios { Checkpoint, checkpoint, last_as_reply, wait }

pub fn once_mail_has_gone() -> Checkpoint {
  wait(30s)
  checkpoint()
}

// Returns the listed lines of each mail that they've been sent.
pub fn mail_to(name: Str, since: Checkpoint) -> List<Text> {
  wait(30s)
  sent = since.outgoing_calls("MAIL {name}@example.com")
  List.filled_by(sent.size, i => {
    body = copy last_as_reply(sent[..=i]).body
    expect not body.contains("I looked.")  // That's the note on each of these scenes' reports.
    body.lines().filter(line => line.starts_with("- ")).join(" ")
  })
}

// Returns all of every mail that they've been sent.
pub fn whole_mail_to(name: Str, since: Checkpoint) -> Text {
  wait(30s)
  sent = since.outgoing_calls("MAIL {name}@example.com")
  List
    .filled_by(sent.size, i => last_as_reply(sent[..=i]))
    .map(it => it.header_text + it.body)
    .join("\n")
}
