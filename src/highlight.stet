// Colors the exercise's text, even while it's half written.
import extra/tui { Style, StyledRange }
import ./exercise { Keyword, Problem, find_divider }
import ./ranging

const range_style = Style { color: :cyan }
const keyword_style = Style { color: :magenta, bold: true }
const muted_style = Style { dim: true }
const problem_style = Style { color: :red, underline: true }

pub fn styles(text: Str, problem: Problem?) -> List<StyledRange> {
  divider = find_divider(text) else text.size
  var styled = ranging.range_spans(text[..divider]).map(span => {
    StyledRange { start: span.start, end: span.end, style: range_style }
  })

  var start = divider
  for line in text[divider..].split('\n') {
    indent = line.size - line.trim_start().size
    word = line.words().first() else ""
    if start == divider or word.starts_with("#") {
      styled.push(StyledRange { start, end: start + line.size, style: muted_style })
    } else if Keyword.from_name(word) is not none {
      styled.push(StyledRange { start, end: start + indent + word.size, style: keyword_style })
    }

    start += line.size + 1
  }

  if problem?.offset is some(offset) {
    end = offset + text[offset..].find_or_end('\n')
    styled.push(StyledRange { start: offset, end, style: problem_style })
  }

  styled
}

test "ranges, keywords and comments are colored, and a problem is underlined to the line's end" {
  text = "A \{x = 1} answer\n---\n# why\nanswer y = z + 1\nlimt x"
  styled = styles(text, Problem { offset: text.find('z') else 0, message: "" })
  expect styled.map(range => (text[range.start..range.end], range.style)) == [
    (`{x = 1}`, range_style),
    ("---", muted_style),
    ("# why", muted_style),
    ("answer", keyword_style),
    ("z + 1", problem_style),
  ]
}
