// Returns how many of the later lines are read as part of the request.
fn lines_taken(first_line: Str, later_lines: [Text]) -> Int {
  var count = 0
  _ = parse(first_line, () => {
    count += 1
    copy later_lines[count - 1]
  }) catch _ {}

  count
}

// A client has sent its lines before it hears of a mistake, so both sides have to agree on where a
// request ends, whatever is wrong with it.
test "a LOAD goes on to its END, and every other request is one line" (
  arguments: List<Text>,
  lines: List<Text>,
) {
  command = each("LOAD", "EDIT", "CREATE", "END")
  name = each("plan", "baseline", "")
  body = lines.filter(line => line.trim() != "END") + ["STOP a 0", "DROP plan", "END"]
  expect lines_taken("{command} {name} {arguments.join(" ")}", body + ["STATUS", "END"])
    == if command == "LOAD" { body.size } else { 0 }
}
