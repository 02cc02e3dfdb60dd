// Reads the mail that the household has had.
import server/scenarios { Checkpoint, last_as_reply, set_peer, wait }

// `reader` is what comes before the @ in their address. `lines` ends with a blank and a link.
pub data Mail { reader: Text, subject: Text, lines: List<Text> }

// All that it says, on one line, without its link.
pub fn Mail.text(self) -> Text {
  @lines.filter(it => not it.starts_with("https:")).join(" ").trim()
}

// Olga's mails come first, and then Ann's, Bo's and Cy's. Each person's are oldest first.
pub data Inboxes { mails: List<Mail> }

// Every mail since this checkpoint. They have 20 seconds to arrive, and no more may follow within
// the minute.
pub fn inboxes(since: Checkpoint) -> Inboxes {
  wait(20s)
  arrived = inboxes_so_far(since)
  wait(40s)
  expect inboxes_so_far(since) == arrived
  arrived
}

// This doesn't wait, so it's for a mail that mustn't have gone yet.
pub fn inboxes_so_far(since: Checkpoint) -> Inboxes {
  mails = ["admin", "ann", "bo", "cy"].flat_map(reader => {
    since.outgoing_calls("MAIL {reader}@example.com").map(sent => Mail {
      reader,
      subject: sent.header("subject"),
      lines: last_as_reply([sent]).body.lines().map(line => Text(line)),
    })
  })

  Inboxes { mails }
}

pub fn Inboxes.of(self, reader: Str) -> List<Mail> { @mails.filter(it => it.reader == reader) }
pub fn Inboxes.subjects(self, reader: Str) -> List<Text> { @of(reader).map(it => it.subject) }
pub fn Inboxes.texts(self, reader: Str) -> List<Text> { @of(reader).map(it => it.text()) }

// The first line of each mail, after its reader's name.
pub fn Inboxes.openings(self) -> List<Text> { @mails.map(it => "{it.reader}: {it.lines[0]}") }

// Brings the relay back, and waits until every mail that was held up has been tried again.
pub fn end_outage() {
  set_peer("smtp", :ok)
  wait(15m)
}
