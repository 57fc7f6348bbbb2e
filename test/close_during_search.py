#!/usr/bin/env python3
"""Ends the built program, $PROGRAM, during a long Ctrl-X, and looks for the text. A simulated
machine can't show this, since no time passes there while a program computes."""
import itertools
import pathlib
import signal
import time

from editor import Editor


def chain(parts, last_line):
    lines = ["Take {a = 10 to 999} and {b = 10 to 999}.", "---"]
    for index in range(parts):
        formula = f"p{index - 1} * 2" if index else "a + b"
        lines += [f"answer p{index} = {formula}", f"mistake Tripled: 3 * p{index}"]
    return "\n".join([*lines, last_line, ""])


EXERCISES = {
    # Every sample is rejected, which takes about half a minute to find.
    "rejected": chain(12, "answer z = p11 / p10"),
    # The search is short, but the key compares every two mistakes, which is slow.
    "long-key": chain(1, "limit a < b\nversions 200" + "".join(f"\nmistake {n}: -{n}" for n in range(300))),
}

for (name, text), is_read_only in itertools.product(EXERCISES.items(), (False, True)):
    file = pathlib.Path(f"{name}-{is_read_only}.txt")
    file.write_text(text)
    file.chmod(0o444 if is_read_only else 0o644)
    editor = Editor(file)
    editor.press("Now \x18")
    time.sleep(1)
    closed = time.monotonic()
    assert editor.close_terminal() == -signal.SIGHUP
    assert time.monotonic() - closed < 4, f"{name} was still busy"
    kept = file.with_suffix(".unsaved-1.txt") if is_read_only else file
    assert kept.read_text() == "Now " + text
    assert not is_read_only or file.read_text() == text

# What she types after Ctrl-X is kept too.
file = pathlib.Path("later.txt")
file.write_text(EXERCISES["rejected"])
editor = Editor(file)
editor.press("\x18", "Exporting")
editor.press("Later. ", "Later.")
assert editor.close_terminal() == -signal.SIGHUP
assert file.read_text() == "Later. " + EXERCISES["rejected"]

# Quitting saves before it waits for the search.
editor = Editor(file)
editor.press("\x18Last. \x11")
deadline = time.monotonic() + 4
while not file.read_text().startswith("Last. "):
    assert time.monotonic() < deadline
    time.sleep(0.05)
assert editor.close_terminal() == -signal.SIGHUP

assert not list(pathlib.Path().glob("exports/*"))

# If the terminal stays open, quitting finishes the export and says how it went.
file.write_text(chain(3, "limit a = 10\nversions 1000"))
editor = Editor(file)
editor.press("\x18\x11")
assert editor.wait() == 0 and b"variants: Exported to exports/later-1." in editor.output, editor.output
assert pathlib.Path("exports/later-1/key.txt").exists()

# A file that's deleted while quitting waits for the export is written again too.
text = EXERCISES["rejected"]
file.write_text(text)
editor = Editor(file)
editor.press("\x18Last. \x11")
deadline = time.monotonic() + 4
while not file.read_text().startswith("Last. "):
    assert time.monotonic() < deadline
    editor.read(0.01)
file.unlink()
assert editor.close_terminal() == -signal.SIGHUP
assert file.read_text() == "Last. " + text

# Text that can't be saved is put aside while the pages are being written, too.
file, text = pathlib.Path("many.txt"), chain(1, "versions 50000")
file.write_text(text)
file.chmod(0o444)
editor = Editor(file)
editor.press("Now \x18")
deadline = time.monotonic() + 60
while not list(pathlib.Path("exports").glob("*many-1")):
    assert time.monotonic() < deadline
    editor.read(0.01)
assert editor.close_terminal() == -signal.SIGHUP
assert file.with_suffix(".unsaved-1.txt").read_text() == "Now " + text
