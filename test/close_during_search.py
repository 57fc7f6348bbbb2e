#!/usr/bin/env python3
"""Ends the built program, $PROGRAM, during a long Ctrl-X, and looks for the text. A simulated
machine can't show this, since no time passes there while a program computes."""
import itertools
import pathlib
import signal
import time

from editor import CTRL_Q, CTRL_X, Editor


def chain(parts, last_line):
    lines = ["Take {a = 10 to 999} and {b = 10 to 999}.", "---"]
    for index in range(parts):
        formula = f"p{index - 1} * 2" if index else "a + b"
        lines += [f"answer p{index} = {formula}", f"mistake Tripled: 3 * p{index}"]
    return "\n".join([*lines, last_line, ""])


# Every sample is rejected, which takes about half a minute to find.
LONG_SEARCH = chain(12, "answer z = p11 / p10")

# The search is short, but the key compares every two mistakes, which is slow.
LONG_KEY = chain(1, "limit a < b\nversions 200" + "".join(f"\nmistake {n}: -{n}" for n in range(300)))


def open_exercise(name, text, is_read_only=False):
    file = pathlib.Path(f"{name}.txt")
    file.write_text(text)
    file.chmod(0o444 if is_read_only else 0o644)
    return file, Editor(file)


def hang_up(editor):
    assert editor.close_terminal() == -signal.SIGHUP


def exports_of(file):
    """This includes the hidden folder of one that's still being written."""
    return list(pathlib.Path("exports").glob(f"*{file.stem}-*"))


def quit_during_search(name):
    """Returns once the last words are saved, while the editor still waits for its export."""
    file, editor = open_exercise(name, LONG_SEARCH)
    editor.press(f"{CTRL_X}Last. {CTRL_Q}")
    editor.wait_until(lambda: file.read_text().startswith("Last. "), 4)
    return file, editor


def closing_is_prompt_and_keeps_the_text():
    exercises = {"long-search": LONG_SEARCH, "long-key": LONG_KEY}
    for (name, text), is_read_only in itertools.product(exercises.items(), (False, True)):
        file, editor = open_exercise(f"{name}-{is_read_only}", text, is_read_only)
        editor.press(f"Now {CTRL_X}")
        time.sleep(1)
        closed = time.monotonic()
        hang_up(editor)
        assert time.monotonic() - closed < 4, f"{name} was still busy"
        kept = file.with_suffix(".unsaved-1.txt") if is_read_only else file
        assert kept.read_text() == "Now " + text
        assert not is_read_only or file.read_text() == text
        assert not exports_of(file)


def typing_after_ctrl_x_is_kept():
    file, editor = open_exercise("later", LONG_SEARCH)
    editor.press(CTRL_X, "Exporting")
    editor.press("Later. ", "Later.")
    hang_up(editor)
    assert file.read_text() == "Later. " + LONG_SEARCH
    assert not exports_of(file)


def quitting_saves_before_it_waits():
    file, editor = quit_during_search("waiting")
    hang_up(editor)
    assert not exports_of(file)


def quitting_finishes_the_export_and_says_how_it_went():
    _, editor = open_exercise("finished", chain(3, "limit a = 10\nversions 1000"))
    editor.press(CTRL_X + CTRL_Q)
    assert editor.wait() == 0 and b"variants: Exported to exports/finished-1." in editor.output, editor.output
    assert pathlib.Path("exports/finished-1/key.txt").exists()


def a_file_that_is_deleted_while_quitting_waits_is_written_again():
    file, editor = quit_during_search("deleted")
    file.unlink()
    hang_up(editor)
    assert file.read_text() == "Last. " + LONG_SEARCH


def text_is_put_aside_while_the_pages_are_being_written():
    text = chain(1, "versions 50000")
    file, editor = open_exercise("many", text, is_read_only=True)
    editor.press(f"Now {CTRL_X}")
    editor.wait_until(lambda: exports_of(file), 60)
    hang_up(editor)
    assert file.with_suffix(".unsaved-1.txt").read_text() == "Now " + text


closing_is_prompt_and_keeps_the_text()
typing_after_ctrl_x_is_kept()
quitting_saves_before_it_waits()
quitting_finishes_the_export_and_says_how_it_went()
a_file_that_is_deleted_while_quitting_waits_is_written_again()
text_is_put_aside_while_the_pages_are_being_written()
