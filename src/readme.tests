// Keeps the examples in README.md true.
import ./handout
import ./helpers { finished }

const readme: Str = embed "../README.md"

fn fenced_blocks() -> List<Text> {
  readme.split_text("```\n").list().chunks(2).filter_map(pair => copy try pair.get(1))
}

test "each exercise in README.md exports the page, the key or the entry that's shown below it" {
  var files = List<handout.File>(), exercises = 0, outputs = 0
  for block in fenced_blocks() {
    if block.contains("\n---\n") {
      files = handout.files("flux-1", finished(block), block)
      exercises += 1
    } else {
      expect files.any(file => file.text.ends_with(block))
      outputs += 1
    }
  }

  expect exercises == 3 and outputs == 4
}
