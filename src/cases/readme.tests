// README.md's first run, which has to work as it's shown.
import server/scenarios
import /src/main { output_of }

const readme: [u8] = embed "../../README.md"
const first: [u8] = embed "../../examples/first.txt"

// The text as a block of code in Markdown.
fn indented(text: Str) -> Text {
  text.lines().map(line => if line.is_empty() { "\n" } else { "    {line}\n" }).join("")
}

test "README.md shows the first example and all that it prints" with scenarios {
  script = first.utf8() else panic("the example is text")
  expect readme.contains("\n\n{indented(script)}\n")
  expect readme.contains("\n\n{indented(output_of("-", script))}\n")
}
