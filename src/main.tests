// These tests run the real main on a simulated machine, and type into its terminal.
import file_details
import extra/tui
import server/scenarios {
  HostProcess, becomes_true, main_host, read_file, read_file_bytes, start_command, write_file,
}
import ./helpers { wall_example }
import ./keys { ctrl_c, ctrl_q, ctrl_s, ctrl_x, ctrl_z, f1, tab }

const leave_screen = "\x1b[?1049l"
const squares = `Square {x = 2 to 3}.` + "\n---\nanswer y = x^2\nmistake Doubled: 2 * x"

fn screen(editor: HostProcess) -> Text {
  var pane = tui.Pane.new(80, 24, 0)
  _ = pane.push(editor.terminal_output().bytes)
  pane.frame(0).text()
}

// What's shown once the editor has given the terminal back.
fn printed(editor: HostProcess) -> Text {
  editor.terminal_output().cut_text(leave_screen).1 else ""
}

// Types the keys, and waits for the screen to show the text.
fn press(editor: HostProcess, keys: Str, expected: Str) {
  editor.type_text(keys)
  expect becomes_true(3s, () => screen(editor).contains(expected))
}

fn open(arguments: Str = "wall.txt") -> HostProcess {
  editor = start_command(arguments, has_terminal: true)
  press(editor, "", "quit")
  editor
}

test "what's typed is saved within a moment, and is there the next time" with scenarios {
  scenarios.run(main, autostart: false, () => {
    editor = open()
    editor.type_text("A wall")
    expect becomes_true(2s, () => read_file("wall.txt") == "A wall")
    editor.signal(:kill)
    expect screen(open()).contains("A wall")
  })
}

test "the last keys are saved however the editor is ended" with scenarios {
  scenarios.run(main, autostart: false, () => {
    editor = open()
    press(editor, "A wall", "A wall")
    match each("quit", "Ctrl-C", "hang up") {
      "quit" => {
        editor.type_text(ctrl_q)
        expect editor.wait_for_exit(500ms) == 0
      }
      "Ctrl-C" => {
        editor.type_text(ctrl_c)
        expect editor.wait_for_exit(500ms) == 130
      }
      else => {
        editor.signal(:hup)
        _ = editor.wait_for_exit(500ms)
      }
    }

    expect read_file("wall.txt") == "A wall"
  })
}

test "two editors on one file don't overwrite each other without a warning" with scenarios {
  scenarios.run(main, autostart: false, () => {
    write_file("wall.txt", "wall")
    (first, second) = (open(), open())
    first.type_text("brick ")
    expect becomes_true(2s, () => read_file("wall.txt") == "brick wall")

    press(second, "stone {ctrl_s}", "another program changed the file")
    expect read_file("wall.txt") == "brick wall"
    second.type_text(ctrl_s)
    expect becomes_true(1s, () => read_file("wall.txt") == "stone wall")
  })
}

test "text that can't be saved is printed at the end" with scenarios {
  scenarios.run(main, autostart: false, () => {
    editor = open()
    main_host().edit_disk(disk => disk.free_bytes = 0)
    press(editor, "A wall", "Not saved")
    editor.type_text(ctrl_q)
    expect editor.wait_for_exit(1s) == 1
    expect screen(editor).contains("A wall") and screen(editor).contains("wasn't saved")
    expect printed(editor).contains("a copy couldn't be written")
    expect read_file("wall.unsaved-1.txt") is none
  })
}

test "text that can't be saved is put beside the exercise, and named next time" with scenarios {
  scenarios.run(main, autostart: false, () => {
    write_file("wall.txt", wall_example)
    first = open()
    write_file("wall.txt", "{wall_example}# theirs\n")
    press(first, "Hello ", "Not saved")
    first.signal(:hup)
    expect first.wait_for_exit(1s) is not none
    expect read_file("wall.txt") == "{wall_example}# theirs\n"
    expect read_file("wall.unsaved-1.txt") == "Hello {wall_example}"

    second = open()
    expect screen(second).contains("wall.unsaved-1.txt")
    write_file("wall.txt", "{wall_example}# theirs again\n")
    second.type_text("Again {ctrl_q}")
    expect second.wait_for_exit(1s) == 1
    expect printed(second).contains("Again A kiln's")
    expect printed(second).contains("wall.unsaved-2.txt")
    expect read_file("wall.unsaved-2.txt") == "Again {wall_example}# theirs\n"
    expect read_file("wall.unsaved-1.txt") == "Hello {wall_example}"
  })
}

test "however it ends, and whatever stops the save, the text is kept in a new file" with scenarios {
  scenarios.run(main, autostart: false, () => {
    write_file("wall.txt", "wall")
    write_file("wall.unsaved-7.txt", "earlier")
    editor = open()
    match each("changed", "not text", "denied") {
      "changed" => write_file("wall.txt", "theirs")
      "not text" => write_file("wall.txt", [u8(0xff)])
      else => main_host().edit_disk(disk => disk.denied = ["wall.txt"])
    }

    before = read_file_bytes("wall.txt")
    press(editor, "A ", each("A wall", "Not saved"))
    match each("quit", "Ctrl-C", "no input", "hup", "term", "int") {
      "quit" => editor.type_text(ctrl_q)
      "Ctrl-C" => editor.type_text(ctrl_c)
      "no input" => editor.close_input()
      "hup" => editor.signal(:hup)
      "term" => editor.signal(:term)
      else => editor.signal(:int)
    }

    expect editor.wait_for_exit(1s) is some(code) and code != 0
    expect read_file("wall.unsaved-8.txt") == "A wall"
    expect read_file("wall.unsaved-7.txt") == "earlier" and read_file_bytes("wall.txt") == before
  })
}

test "the highest file of unsaved text is named until the first key" with scenarios {
  scenarios.run(main, autostart: false, () => {
    for name in ["wall.unsaved-9.txt", "wall.unsaved-10.txt", "roof.unsaved-11.txt"] {
      write_file("week/{name}", "earlier")
    }

    expect not screen(open()).contains("unsaved")
    editor = open("week/wall.txt")
    editor.resize(80, 23)
    expect not becomes_true(5s, () => not screen(editor).contains("wall.unsaved-10.txt"))
    press(editor, "A wall", "A wall")
    expect not screen(editor).contains("unsaved")
  })
}

test "editors that end at once each keep their own text" with scenarios {
  scenarios.run(main, autostart: false, () => {
    editors = [open(), open(), open()]
    write_file("wall.txt", "theirs")
    for index, editor in editors { press(editor, "Editor {index}", "Not saved") }
    for editor in editors { editor.type_text(ctrl_q) }
    for editor in editors { expect editor.wait_for_exit(3s) == 1 }

    for index, editor in editors {
      for number in 1..=3 {
        name = "wall.unsaved-{number}.txt"
        expect read_file(name) is not none
        expect (read_file(name) == "Editor {index}") == printed(editor).contains(name)
      }
    }
  })
}

fn delete_exercise() { main_host().run_function(() => io.remove("wall.txt")) }

// Opens the example, types the words at its start, and waits until they're saved.
fn open_and_type(words: Str) -> HostProcess {
  write_file("wall.txt", wall_example)
  editor = open()
  editor.type_text(words)
  expect becomes_true(2s, () => read_file("wall.txt") == "{words}{wall_example}")
  editor
}

test "Ctrl-S brings back a file that was deleted, whether or not she typed" with scenarios {
  scenarios.run(main, autostart: false, () => {
    words = each("Mine ", "")
    editor = open_and_type(words)
    delete_exercise()
    editor.type_text(each("", f1) + ctrl_s)
    expect becomes_true(1s, () => read_file("wall.txt") == "{words}{wall_example}")
  })
}

test "ending brings back a file that was deleted, but only if she typed" with scenarios {
  scenarios.run(main, autostart: false, () => {
    (words, expected) = each(("Mine ", 1), ("", 0))
    editor = open_and_type(words)
    delete_exercise()
    if each(true, false) {
      editor.type_text(ctrl_q)
      expect editor.wait_for_exit(1s) == 0
    } else {
      editor.signal(:hup)
      expect editor.wait_for_exit(1s) is not none
    }

    expect list_names().count(name => name.starts_with("wall")) == expected
    if expected == 1 { expect read_file("wall.txt") == "Mine {wall_example}" }
  })
}

test "a folder that's gone isn't made again, and quitting prints the text" with scenarios {
  scenarios.run(main, autostart: false, () => {
    write_file("week/wall.txt", wall_example)
    editor = open("week/wall.txt")
    editor.type_text("Mine ")
    expect becomes_true(2s, () => read_file("week/wall.txt") == "Mine {wall_example}")
    main_host().run_function(() => io.remove_tree("week"))
    press(editor, ctrl_s, `Not saved: "week/wall.txt": no such file or folder`)

    editor.type_text(ctrl_q)
    expect editor.wait_for_exit(1s) == 1 and not list_names().has("week")
    expect printed(editor).contains("Mine A kiln's")
    expect printed(editor).contains("a copy couldn't be written")
  })
}

test "Ctrl-S warns of a file that was replaced after her last edit" with scenarios {
  scenarios.run(main, autostart: false, () => {
    editor = open_and_type("Mine ")
    write_file("wall.txt", wall_example)
    press(editor, each("", f1) + ctrl_s, "Not saved: another program changed the file")
    expect read_file("wall.txt") == wall_example

    editor.type_text(ctrl_s)
    expect becomes_true(1s, () => read_file("wall.txt") == "Mine {wall_example}")
  })
}

test "an overwrite that the disk refuses says why, and can be tried again" with scenarios {
  scenarios.run(main, autostart: false, () => {
    editor = open_and_type("Mine ")
    write_file("wall.txt", "theirs")
    press(editor, ctrl_s, "Ctrl-S overwrites it")
    main_host().edit_disk(disk => disk.free_bytes = 0)
    press(editor, ctrl_s, `Not saved: "wall.txt"`)
    expect screen(editor).contains("Ctrl-S overwrites it") and read_file("wall.txt") == "theirs"

    main_host().edit_disk(disk => disk.free_bytes = 1_000_000)
    editor.type_text(ctrl_s)
    expect becomes_true(1s, () => read_file("wall.txt") == "Mine {wall_example}")
  })
}

test "Ctrl-S saves behind the help, and leaves it open" with scenarios {
  scenarios.run(main, autostart: false, () => {
    editor = open_and_type("")
    press(editor, "Mine {f1}{ctrl_s}", "In the question")

    // This is too soon for an automatic save.
    expect becomes_true(500ms, () => read_file("wall.txt") == "Mine {wall_example}")
    expect not becomes_true(2s, () => not screen(editor).contains("In the question"))
  })
}

test "Ctrl-S never overwrites on a warning that the help is hiding" with scenarios {
  scenarios.run(main, autostart: false, () => {
    editor = open_and_type("")
    write_file("wall.txt", "theirs")
    press(editor, "Mine {f1}", "In the question")
    expect not becomes_true(2s, () => screen(editor).contains("Not saved"))
    press(editor, ctrl_s, "Not saved: another program changed the file")
    expect read_file("wall.txt") == "theirs"
  })
}

test "her text is put aside if the file was replaced after her last edit" with scenarios {
  scenarios.run(main, autostart: false, () => {
    editor = open_and_type("Mine ")
    write_file("wall.txt", wall_example)
    if each(true, false) {
      editor.type_text(ctrl_q)
      expect editor.wait_for_exit(1s) == 1
    } else {
      editor.signal(:hup)
      expect editor.wait_for_exit(1s) is not none
    }

    expect read_file("wall.txt") == wall_example
      and read_file("wall.unsaved-1.txt") == "Mine {wall_example}"
  })
}

test "an edit that's undone still counts, so the text is put aside" with scenarios {
  scenarios.run(main, autostart: false, () => {
    editor = open_and_type("")
    editor.type_text("x{ctrl_z}")
    expect not becomes_true(2s, () => read_file("wall.txt") != wall_example)
    write_file("wall.txt", "theirs")
    editor.type_text(ctrl_q)
    expect editor.wait_for_exit(1s) == 1
    expect read_file("wall.txt") == "theirs" and read_file("wall.unsaved-1.txt") == wall_example
  })
}

test "an editor whose text was overwritten by another's puts it aside" with scenarios {
  scenarios.run(main, autostart: false, () => {
    write_file("wall.txt", wall_example)
    (first, second) = (open(), open())
    first.type_text("AAA ")
    expect becomes_true(2s, () => read_file("wall.txt") == "AAA {wall_example}")
    press(second, "BBB ", "Not saved")
    second.type_text(ctrl_s)
    expect becomes_true(1s, () => read_file("wall.txt") == "BBB {wall_example}")

    for editor in [first, second] { editor.type_text(ctrl_q) }
    expect first.wait_for_exit(3s) == 1 and second.wait_for_exit(3s) == 0
    expect read_file("wall.txt") == "BBB {wall_example}"
      and read_file("wall.unsaved-1.txt") == "AAA {wall_example}"
  })
}

test "if she only looked, quitting writes nothing, even after a warning" with scenarios {
  scenarios.run(main, autostart: false, () => {
    editor = open_and_type("")
    write_file("wall.txt", "theirs")
    names = list_names()
    if each(true, false) { press(editor, ctrl_s, "Not saved") }
    editor.type_text(ctrl_q)
    expect editor.wait_for_exit(1s) == 0
    expect list_names() == names and read_file("wall.txt") == "theirs"
  })
}

fn list_names() -> List<Text> { main_host().run_function(() => io.list_names(".")) }

fn set_mode(mode: Int) {
  main_host().run_function(() => file_details.chmod("wall.txt", mode))
}

test "a read-only exercise is edited and exported, and saved once it's writable" with scenarios {
  scenarios.run(main, autostart: false, () => {
    is_root = each(true, false)
    main_host().edit_disk(disk => disk.ignores_modes = is_root)
    write_file("wall.txt", wall_example)
    set_mode(0o444)
    names = list_names()
    viewer = open()
    viewer.type_text(ctrl_q)
    expect viewer.wait_for_exit(1s) == 0 and list_names() == names

    editor = open()
    press(editor, "x{ctrl_s}{ctrl_s}{ctrl_x}", "Exported to")
    expect read_file("wall.txt") == wall_example
    expect screen(editor).contains("Not saved: the file is read-only")
    expect exported("wall-1/questions/01.txt").lines()[2].starts_with("xA kiln's")

    set_mode(0o644)
    editor.type_text(ctrl_s)
    expect becomes_true(1s, () => not screen(editor).contains("Not saved"))
    expect read_file("wall.txt") == "x{wall_example}"
    editor.type_text(ctrl_q)
    expect editor.wait_for_exit(1s) == 0
    expect list_names() == (names + ["exports"]).sorted()
  })
}

test "undoing every edit to a read-only exercise clears the warning" with scenarios {
  scenarios.run(main, autostart: false, () => {
    text = each(wall_example, "\u{feff}A\r\nwall")
    write_file("wall.txt", text)
    set_mode(0o444)
    names = list_names()
    editor = open()
    press(editor, "x", "Not saved")
    editor.type_text(ctrl_z)
    if each(true, false) {
      expect becomes_true(2s, () => not screen(editor).contains("Not saved"))
    }

    editor.type_text(ctrl_q)
    expect editor.wait_for_exit(1s) == 0
    expect list_names() == names and read_file("wall.txt") == text
  })
}

test "undoing doesn't clear the warning if the read-only file has other text" with scenarios {
  scenarios.run(main, autostart: false, () => {
    write_file("wall.txt", wall_example)
    editor = open()
    write_file("wall.txt", each(copy "theirs".bytes, [0xff]))
    set_mode(0o444)
    press(editor, "x", "Not saved")
    editor.type_text(ctrl_z)
    expect not becomes_true(3s, () => not screen(editor).contains("Not saved"))

    editor.type_text(ctrl_q)
    expect editor.wait_for_exit(1s) == 1 and read_file("wall.unsaved-1.txt") == wall_example
  })
}

test "a file that's only looked at is left as it was" with scenarios {
  scenarios.run(main, autostart: false, () => {
    write_file("wall.txt", "\u{feff}A\r\nwall")
    editor = open()
    editor.type_text(each("", ctrl_s) + ctrl_q)
    expect editor.wait_for_exit(1s) == 0 and read_file("wall.txt") == "\u{feff}A\r\nwall"
  })
}

test "it refuses a file that isn't text, and says so if there's no terminal" with scenarios {
  scenarios.run(main, autostart: false, () => {
    write_file("photo.jpg", [u8(0xff), 0xd8])
    expect scenarios.run_command("photo.jpg").stderr.contains("UTF-8")

    outcome = scenarios.run_command("wall.txt")
    expect outcome.exit_code == 1 and outcome.stderr.contains("can't use the terminal")
  })
}

test "each export gets a new folder, and earlier ones are left alone" with scenarios {
  scenarios.run(main, autostart: false, () => {
    write_file("wall.txt", squares)
    (arguments, folder) = each(("wall.txt", "exports"), ("wall.txt --out week/3", "week/3"))
    editor = open(arguments)
    press(editor, ctrl_x, "Exported to {folder}/wall-1. 19 short")
    press(editor, "Now: {ctrl_x}", "Exported to {folder}/wall-2.")

    expect read_file("{folder}/wall-1/questions/1.txt")
      == "wall-1 (set MZD2DT), version 1\n\nSquare 3.\n"
    expect read_file("{folder}/wall-2/questions/1.txt")
      == "wall-2 (set NJF8EE), version 1\n\nNow: Square 3.\n"
    expect (read_file("{folder}/wall-1/key.txt") else "").contains("6.00  Wrong: Doubled")
  })
}

fn exported(file: Str) -> Text { read_file("exports/{file}") else panic("it wasn't exported") }

// Exports the text as wall.txt, and returns the code that's on the key and on all 30 pages.
fn export_wall(text: Str, folder: Str) -> Text {
  write_file("wall.txt", text)
  press(open(), ctrl_x, "Exported to exports/{folder}.")
  key = exported("{folder}/key.txt")
  code = key.trim_prefix("Key to {folder} (set ").first_bytes(6)
  expect key.starts_with("Key to {folder} (set {code})\n")
  for index in 1..=30 {
    number = index.zero_pad(2)
    expect exported("{folder}/questions/{number}.txt")
      .starts_with("{folder} (set {code}), version {number}\n")
  }

  code
}

test "a new set has a new code, even if its folder's name was used before" with scenarios {
  scenarios.run(main, autostart: false, () => {
    first = export_wall(wall_example, "wall-1")
    expect exported("wall-1/key.txt").lines()[6].trim() == "477 W  Right answer"
    main_host().run_function(() => io.rename("exports/wall-1", "course"))

    expect export_wall("{wall_example}seed 2\n", "wall-1") != first
    expect exported("wall-1/key.txt").lines()[6].trim() == "778 W  Right answer"
  })
}

test "a note doesn't change the code, and other rounding does" with scenarios {
  scenarios.run(main, autostart: false, () => {
    first = export_wall(wall_example, "wall-1")
    noted = "{wall_example}# a note\n"
    expect export_wall(noted, "wall-2") == first
    expect export_wall(noted.replace("round 3 figures", "round 4 figures"), "wall-3") != first
  })
}

test "an answer's own rounding gives the same set as the exercise's would" with scenarios {
  scenarios.run(main, autostart: false, () => {
    expect export_wall(wall_example, "wall-1") == "3KJY8P"
    expect export_wall(wall_example.replace("[W]", "[W], round 4 figures"), "wall-2") == "RBFWTX"
    expect export_wall(wall_example.replace("round 3", "round 4"), "wall-3") == "RBFWTX"
    expect exported("wall-2/key.txt").replace("wall-2", "wall-3") == exported("wall-3/key.txt")
  })
}

test "Ctrl-X exports the editor's text, even if the file has changed" with scenarios {
  scenarios.run(main, autostart: false, () => {
    editor = open_and_type("")
    theirs = wall_example.replace("0.72", "0.99")
    write_file("wall.txt", theirs)
    press(editor, ctrl_x, "Exported to exports/wall-1.")
    expect not screen(editor).contains("Not saved")
    expect exported("wall-1/key.txt").starts_with("Key to wall-1 (set 3KJY8P)")
    expect exported("wall-1/exercise.txt") == wall_example

    editor.type_text(ctrl_q)
    expect editor.wait_for_exit(1s) == 0 and read_file("wall.txt") == theirs
  })
}

test "an export that fails says so, and leaves no folder" with scenarios {
  scenarios.run(main, autostart: false, () => {
    write_file("wall.txt", squares)
    editor = open()
    main_host().edit_disk(disk => disk.free_bytes = 40)
    press(editor, ctrl_x, "Not exported")
    expect read_file("exports/wall-1/questions/1.txt") is none

    main_host().edit_disk(disk => disk.free_bytes = 1_000_000)
    press(editor, ctrl_x, "Exported to exports/wall-1.")
  })
}

test "two editors that export at once never mix their files" with scenarios {
  scenarios.run(main, autostart: false, () => {
    write_file("wall.txt", squares)
    editors = [open(), open()]
    for index, editor in editors { editor.type_text("Editor {index}. {ctrl_x}") }
    for editor in editors { press(editor, "", "xported") }

    expect read_file("exports/wall-1/key.txt") is not none
    for index, editor in editors {
      for name in ["wall-1", "wall-2"] {
        for file in ["questions/1.txt", "exercise.txt"] {
          is_theirs = (read_file("exports/{name}/{file}") else "").contains("Editor {index}.")
          expect is_theirs == screen(editor).contains("Exported to exports/{name}.")
        }
      }
    }
  })
}

test "Ctrl-Z never leaves her at the shell" with scenarios {
  scenarios.run(main, autostart: false, () => {
    write_file("wall.txt", squares)
    editor = open()
    editor.type_text(each("", tab, "{tab}{tab}", f1))
    editor.type_text(ctrl_z)
    expect not becomes_true(1s, () => editor.terminal_output().contains(leave_screen))
  })
}
