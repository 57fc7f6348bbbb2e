// The lower half of the screen: why samples were rejected, and the versions that were kept.
import extra/term_ui as ui
import extra/tui { Style }
import ./exercise { Exercise }
import ./search { Reason, Search }
import ./version { Version }
import ./wording

const rejected = Style { color: :yellow }
const right = Style { color: :green }
const muted = Style { dim: true }

// `selected` is a row of the list, which has the commonest reasons first and then the versions.
pub fn show(search: Search, edit selected: Size) {
  (exercise, versions) = (search.batch.exercise, search.batch.versions)
  reasons = search.reasons.sorted_by(reason => -reason.count)
  ui.text(search.summary(), style: summary_style(search))
  ui.row(gap: 2, () => {
    count = reasons.size + versions.size
    selected = ui.list("samples", count, selected, width: :percent(45), row => {
      if reasons.get(row) is some(reason) {
        ui.label("✗ {reason.count.with_commas().pad_start(3)}× {reason.title}", style: rejected)
      } else {
        index = row - reasons.size
        show_row(exercise, versions[index], index + 1)
      }
    })

    ui.scroll("details {selected}", () => {
      if reasons.get(selected) is some(reason) {
        show_reason(exercise, reason)
      } else if versions.get(selected - reasons.size) is some(version) {
        show_version(exercise, version)
      }
    })
  })
}

fn summary_style(search: Search) -> Style {
  match search.status() {
    :running => muted
    :complete => Style { color: :green, bold: true }
    :exhausted | :gave_up => Style { color: :red, bold: true }
  }
}

fn show_row(exercise: Exercise, version: Version, number: Size) {
  start = "✓ {"{number}".pad_start(3)}. "
  answers =
    exercise.parts.map(part => wording.with_unit(part, version.parts[part.index].answer)).join(", ")
  row =
    "{start}{answers.pad_end(7)}  {wording.named_values(exercise, version.values, version.steps)}"
  if not exercise.has_letters() { return ui.label(row) }

  // The values may be cut short, but no part's answer is.
  ui.with_size(height: :auto, (columns, _) => {
    if tui.display_width(start + answers) < columns { return ui.label(row) }
    ui.row(() => {
      ui.label(start)
      ui.text(answers, width: :fill)
    })
  })
}

fn show_reason(exercise: Exercise, reason: Reason) {
  ui.text("{reason.title}, as in:", style: rejected)
  for example in reason.examples {
    ui.text(wording.named_values(exercise, example.values, example.steps), style: muted)
    ui.text(example.rejection.details(exercise))
  }
}

fn show_version(exercise: Exercise, version: Version) {
  ui.text(exercise.question.printed(version.values, version.steps))

  // With several answers or with printed steps, the row may have no room for the values.
  if exercise.has_letters() or not version.steps.is_empty() {
    ui.text(wording.named_values(exercise, version.values, version.steps), style: muted)
  }

  indent = if exercise.has_letters() { "  " } else { "" }
  for part in exercise.parts {
    if exercise.has_letters() { ui.text(wording.part_title(part)) }
    results = version.parts[part.index]
    right_lines = if results.also_right() is none { 1 } else { 2 }
    for index, line in wording.key_lines(part, results) {
      ui.text(indent + line, style: if index < right_lines { right } else { muted })
    }
  }
}
