// The files of an export: a question for each student, their key, and the exercise they came from.
import ./exercise { Exercise, Part }
import ./rounding { Precision }
import ./search { Search }
import ./set_code
import ./students { Results }
import ./version { Version }
import ./wording

pub data File { name: Text, text: Text }

// Questions have a folder of their own, so that it can be shared without the answers.
pub const questions_folder = "questions"

// Whether this file has this question, under this title and number.
spec fn is_page(page: File, title: [u8], number: [u8], question: [u8]) -> Bool {
  page.name == "questions/" + number + ".txt"
    and page.text == title + ", version " + number + "\n\n" + question + "\n"
}

// Whether this entry of the key has this version's values and results, under this number.
spec fn is_entry(entry: [u8], number: [u8], exercise: Exercise, version: Version) -> Bool {
  any values: Text, sections: List<Text> {
    entry == "\nVersion " + number + ": " + values.bytes + "\n" + sections.join("").bytes
      and wording.names_values(values, exercise, version.values, version.steps)
      and sections.size == exercise.parts.size <= version.parts.size
      and every index, section in sections {
        is_section(section, exercise, exercise.parts[index], version.parts[index])
      }
  }
}

// Whether this has one part's results, under its letter and name unless it's the only part.
spec fn is_section(section: [u8], exercise: Exercise, part: Part, results: Results) -> Bool {
  any lines: List<Text> {
    wording.lists_results(lines, part, results)
      and if exercise.parts.size > 1 {
        section
          == "  " + wording.part_title(part).bytes + "\n    " + lines.join("\n    ").bytes + "\n"
      } else {
        section == "  " + lines.join("\n  ").bytes + "\n"
      }
  }
}

// The numbers start at 1, and are all as wide as the last.
spec fn number_at(index: Int, count: Int) -> [u8] {
  zero_padded(index + 1, signed_decimal(count).size)
}

// `folder` is the name of the export's folder.
pub fn files(folder: Str, search: Search, source: Str) -> List<File> {
  require search.status() is not :running

  spec batch = search.batch
  spec count = batch.versions.size
  claim result.size == count + 2 and result[count].name == "key.txt"
  claim result[count + 1].name == "exercise.txt" and result[count + 1].text == source

  // Each version has one page and one entry, under one number, and the key has no other entries.
  // The pages and the key have one title, whose code comes from just these questions and entries.
  claim any title: Text, questions: List<Text>, entries: List<Text> {
    title == set_title(folder, questions, entries)
      and result[count].text == key_heading(title, search).bytes + entries.join("").bytes
      and questions.size == count
      and entries.size == count
      and every index, version in batch.versions {
        questions[index] == batch.exercise.question.printed(version.values, version.steps)
          and is_page(result[index], title, number_at(index, count), questions[index])
          and is_entry(entries[index], number_at(index, count), batch.exercise, version)
      }
  }

  (exercise, versions) = (search.batch.exercise, search.batch.versions)
  var questions = List<Text>(), entries = List<Text>()
  for index, version in versions {
    invariant questions.size == index and entries.size == index
    invariant every at in 0..index {
      questions[at] == exercise.question.printed(versions[at].values, versions[at].steps)
    }

    invariant every at in 0..index {
      is_entry(entries[at], number_at(at, count), exercise, versions[at])
    }

    questions.push(exercise.question.printed(version.values, version.steps))
    entries.push(key_entry(version_number(index, versions.size), exercise, version))
  }

  title = set_title(folder, questions, entries)
  var pages = List<File>()
  for index, question in questions {
    invariant pages.size == index
    invariant every at in 0..index {
      is_page(pages[at], title, number_at(at, count), questions[at])
    }

    pages.push(page(title, version_number(index, versions.size), question))
  }

  key = key_heading(title, search) + entries.join("")
  pages + [File { name: "key.txt", text: key }, File { name: "exercise.txt", text: source }]
}

// This is on every page, so that a marker can tell which key goes with it.
fn set_title(folder: Str, questions: [Text], entries: [Text]) -> Text {
  // The folder's name has no part in the code.
  claim result == folder.bytes + " (set " + set_code.of(questions, entries).bytes + ")"

  "{folder} (set {set_code.of(questions, entries)})"
}

fn version_number(index: Size, count: Size) -> Text { (index + 1).zero_pad("{count}".size) }

fn page(title: Str, number: Str, question: Str) -> File {
  claim is_page(result, title, number, question)

  File {
    name: "{questions_folder}/{number}.txt",
    text: "{title}, version {number}\n\n{question}\n",
  }
}

fn key_entry(number: Str, exercise: Exercise, version: Version) -> Text {
  claim is_entry(result, number, exercise, version)

  values = wording.named_values(exercise, version.values, version.steps)
  var sections = List<Text>()
  for index, part in exercise.parts {
    invariant sections.size == index <= version.parts.size
    invariant every at in 0..index {
      is_section(sections[at], exercise, exercise.parts[at], version.parts[at])
    }

    sections.push(key_section(exercise, part, version.parts[index]))
  }

  "\nVersion {number}: {values}\n{sections.join("")}"
}

fn key_section(exercise: Exercise, part: Part, results: Results) -> Text {
  claim is_section(result, exercise, part, results)

  lines = wording.key_lines(part, results)
  if not exercise.has_letters() { return "  {lines.join("\n  ")}\n" }
  "  {wording.part_title(part)}\n    {lines.join("\n    ")}\n"
}

fn key_heading(title: Str, search: Search) -> Text {
  // A shortage is stated at the top.
  claim result.starts_with("Key to " + title.bytes + "\n" + search.summary().bytes + "\n")

  "Key to {title}\n{search.summary()}\n{rounding_and_gaps(search.batch.exercise)}"
}

fn rounding_and_gaps(exercise: Exercise) -> Text {
  if exercise.parts is [only] {
    return """
      Results are rounded to {in_words(only.precision)}.
      Each wrong result is more than {only.gap.text} away from the right answer.

      """
  }

  lines = exercise.parts.map(part => {
    rounded = "rounded to {in_words(part.precision)}"
    "{wording.part_title(part)} is {rounded}, with a gap of {part.gap.text}.\n"
  })

  lines.join("")
}

fn in_words(precision: Precision) -> Text {
  match precision {
    :figures(count) => count.with_noun("significant figure", "significant figures")
    :places(count) => count.with_noun("decimal place", "decimal places")
  }
}
