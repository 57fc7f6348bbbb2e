#!/usr/bin/env python3
"""Ends the built program, $PROGRAM, in every way while it can't save, and looks for the text. This
has what a simulated machine lacks: a terminal that really closes, and the limits in package.stet."""
import itertools
import os
import pathlib
import signal

from editor import CTRL_Q, Editor


def quit(editor):
    editor.press(CTRL_Q)
    assert editor.wait() == 1


def close_terminal(editor):
    assert editor.close_terminal() == -signal.SIGHUP


def terminate(editor):
    editor.program.terminate()
    assert editor.wait() == -signal.SIGTERM


for folder in ("work/below", "above"):
    os.makedirs(folder)
os.chdir("work")

for folder in (".", "below", "../above", os.path.abspath("..")):
    file = pathlib.Path(folder, "wall.txt")
    endings = itertools.product((quit, close_terminal, terminate), ("", "Not saved"))
    for number, (end, warning) in enumerate(endings, 1):
        file.write_text("wall")
        editor = Editor(file)
        if number > 1:
            editor.press("", f"wall.unsaved-{number - 1}.txt")

        file.write_text("theirs")
        editor.press(f"Try{number}.", f"Try{number}.")
        editor.press("", warning)
        end(editor)
        assert file.read_text() == "theirs"
        for earlier in range(1, number + 1):
            assert file.with_name(f"wall.unsaved-{earlier}.txt").read_text() == f"Try{earlier}.wall"
