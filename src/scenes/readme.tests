// Tests that README.md's examples run as they're shown.
import server/scenarios
import ./helpers { send, with_server }

with scenarios

const readme: [u8] = embed "../../README.md"
const line_sample: [u8] = embed "../../sample/line.txt"

test "README.md's reroute runs as it's shown" {
  with_server(() => {
    requests = line_sample.trim_end().utf8_lossy()
    for text in [requests, send("sample", requests)] {
      expect readme.contains("\n\n    {text.replace("\n", "\n    ")}\n\n")
    }
  })
}
