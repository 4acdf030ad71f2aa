// Tests that README.md's examples run as they're shown.
import server/scenarios
import ./helpers { send, with_server }

with scenarios

const readme: [u8] = embed "../../README.md"
const reroute_sample: [u8] = embed "../../sample/reroute.txt"
const line_sample: [u8] = embed "../../sample/line.txt"

// Sends each paragraph of a sample. README.md has to show it as a block, and then its replies as
// another. Returns the last replies.
fn run_as_shown(connection: Str, sample: [u8]) -> Text {
  var unread = readme, replies = ""
  for requests in sample.trim_end().utf8_lossy().split_text("\n\n") {
    replies = send(connection, requests)
    unread = after_block(after_block(unread, requests), replies)
  }

  replies
}

fn after_block(page: [u8], lines: Str) -> [u8] {
  from page

  (_, rest) = page.cut_bytes("\n\n    {lines.replace("\n", "\n    ")}\n\n")
  rest else panic("README.md doesn't show {lines}")
}

test "README.md's reroute runs as it's shown" {
  with_server(() => {
    expect run_as_shown("reroute", reroute_sample).ends_with("\nOK baseline=2")
  })
}

test "README.md's LINE edits run as they're shown, with or without the reroute before them" {
  with_server(() => {
    if each(false, true) { _ = run_as_shown("reroute", reroute_sample) }
    expect run_as_shown("line", line_sample).ends_with("\nOK dropped")
  })
}
