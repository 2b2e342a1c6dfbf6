// Puts together the clerk's one reply to a line, from what each of its commands has to say.

pub type Response =
  | say(Text)
  // The board is shown, with these below it. The count is of accepted coconuts.
  | show(remarks: List<Text>, count: Text?)

pub fn shows_board(responses: [Response]) -> Bool {
  responses.any(response => response is :show(_, _))
}

// All of the reply but the board. A count is left out if a later command shows the board.
pub fn write(responses: [Response]) -> Text {
  last_shown = responses.find_last_where(response => response is :show(_, _))
  var lines = List<Str>()
  for at, response in responses {
    match response {
      :say(text) => lines.push(text)
      :show(remarks, count) => {
        for remark in remarks { lines.push(remark) }
        if at == last_shown and count is some(text) { lines.push(text) }
      }
    }
  }

  lines.join("\n")
}
