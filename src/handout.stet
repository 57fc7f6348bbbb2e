// The files of an export: a question for each student, their key, and the exercise they came from.
import ./search { Search }
import ./wording

pub data File { name: Text, text: Text }

// Questions have a folder of their own, so that it can be shared without the answers.
pub const questions_folder = "questions"

// `title` is on every page, so that a question is never marked with another export's key.
pub fn files(title: Str, search: Search, source: Str) -> List<File> {
  require search.status() is not :running

  (exercise, versions) = (search.batch.exercise, search.batch.versions)
  var pages = List<File>(), key = key_heading(title, search)
  for index, version in versions {
    number = (index + 1).zero_pad("{versions.size}".size)
    pages.push(File {
      name: "{questions_folder}/{number}.txt",
      text: "{title}, version {number}\n\n{exercise.question.printed(version.values)}\n",
    })

    key.add("\nVersion {number}: {wording.named_values(exercise, version.values)}\n")
    for line in wording.key_lines(exercise, version) { key.add("  {line}\n") }
  }

  pages + [File { name: "key.txt", text: key }, File { name: "exercise.txt", text: source }]
}

fn key_heading(title: Str, search: Search) -> Text {
  settings = search.batch.exercise.settings
  precision = match settings.precision {
    :figures(count) => count.with_noun("significant figure", "significant figures")
    :places(count) => count.with_noun("decimal place", "decimal places")
  }

  """
    Key to {title}
    {search.summary()}
    Results are rounded to {precision}.
    Each wrong result is more than {settings.gap.text} away from the right answer.

    """
}
