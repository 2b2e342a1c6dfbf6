// Puts together the clerk's one reply to a line, from what each of its commands has to say.

pub type Response =
  | say(Text)
  // The board is shown, with these below it. The count is of accepted coconuts.
  | show(remarks: List<Text>, count: Text?)
  // Another deal's board is shown, with this below it.
  | new_deal(Text)

fn Response.shows_board(self) -> Bool { self is :show(_, _) | :new_deal(_) }

pub fn shows_board(responses: [Response]) -> Bool {
  responses.any(response => response.shows_board())
}

// The whole lines that go above the board, which are about earlier deals, and the rest of the
// reply. A count is left out if a later command shows the board.
pub fn write(responses: [Response]) -> (Text, Text) {
  last_shown = responses.find_last_where(response => response.shows_board())
  var above = "", lines = List<Str>()
  for at, response in responses {
    match response {
      :say(text) => lines.push(text)
      :show(remarks, count) => {
        for remark in remarks { lines.push(remark) }
        if at == last_shown and count is some(text) { lines.push(text) }
      }
      :new_deal(text) => {
        for line in lines { above.add("{line}\n") }
        lines = [text]
      }
    }
  }

  (above, lines.join("\n"))
}
