import ./console { send }
import ./state { State }

const readme: Str = embed "../README.md"

// An example is a paragraph of requests, each followed by its reply. One that begins with TANK
// starts on empty records, and any other goes on from the one before.
test "README.md's examples run as shown" {
  examples = readme.split_text("\n\n").filter(paragraph => paragraph.starts_with("    > "))
  expect not examples.is_empty()

  var state = State.new()
  for example in examples {
    if example.starts_with("    > TANK") { state = State.new() }

    shown = example.lines().map(line => line.trim_prefix("    "))
    requests = shown.filter_map(line => line.strip_prefix("> "))
    var printed = List<Text>()
    for request in requests { printed.push("> {request}\n{send(edit state, request)}") }

    expect printed.join("\n") == shown.join("\n")
  }
}
