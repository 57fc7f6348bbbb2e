// The page that F1 shows.
import extra/term_ui as ui
import extra/tui { Style }
import ./functions { Function }

type Entry { sample: Str, meaning: Str }

const question_entries = [
  Entry { sample: `{L = 10 to 40 step 5}`, meaning: "a range" },
  Entry { sample: `{k = 0.50 to 0.90}`, meaning: "steps by its last decimal place" },
  Entry { sample: `{g = 9.81}  {L}  {{`, meaning: "a fixed value, L again, a brace" },
  Entry { sample: `{d}`, meaning: "prints step d, and later lines use that" },
]

const statement_entries = [
  Entry {
    sample: "let d = L / 100, round 2 places",
    meaning: "a step; round it only if it's printed",
  },
  Entry { sample: "answer q = k * 50 / d [W/m²]", meaning: "the solution and its unit" },
  Entry {
    sample: "answer T = q / 9, round 1 place",
    meaning: "part (b), with its own round or gap",
  },
  Entry { sample: "limit 100 <= q < 400", meaning: "with < <= > >= = or !=" },
  Entry { sample: "mistake Kept cm: k * 50 / L", meaning: "what a student did, and got" },
  Entry { sample: "versions 20", meaning: "how many to make" },
  Entry { sample: "round 3 figures", meaning: "or round 2 places" },
  Entry { sample: "gap 5%", meaning: "or gap 0.5: a mistake's least distance" },
  Entry { sample: "seed 1", meaning: "another seed gives other versions" },
  Entry { sample: "# a note", meaning: "isn't read" },
]

// Returns true when the user closes it.
pub fn show() -> Bool {
  var is_closed = false
  ui.dialog("help", "Help (Esc closes)", width: :fixed(78), () => {
    section("In the question", question_entries)
    section("Below a line of ---", statement_entries)
    functions = Function.all.map(function => function.name).join(" ")
    ui.text("Formulas have + - * / ^, pi and {functions}. Angles are in radians.")
    ui.text(
      "Answers are parts (a), (b) and so on. A mistake belongs to the answer above it, and is carried into the parts that use that answer."
    )
    ui.text("Ctrl-R makes the next number a range. Tab visits the samples and details.")
    ui.text("Ctrl-X exports, Ctrl-Z undoes, Alt-Z redoes. Text is saved as you type.")
    if ui.is_pressed(:escape) or ui.is_pressed(:function(1)) { is_closed = true }

    // If nothing took this key, it would suspend the program.
    _ = ui.is_pressed(:char('z'), mods: :ctrl)
  })

  is_closed
}

fn section(title: Str, entries: [Entry]) {
  ui.label(title, style: Style { bold: true })
  for entry in entries {
    ui.row(padding: (1, 0), () => {
      ui.label(entry.sample, style: Style { color: :cyan }, width: :fixed(33))
      ui.label(entry.meaning)
    })
  }
}
