"""Drives the built program, $PROGRAM, for the scripts beside this file."""
import fcntl
import os
import pathlib
import pty
import select
import struct
import subprocess
import termios
import time

CTRL_Q, CTRL_X = "\x11", "\x18"


class Editor:
    """The program, on a terminal of its own."""

    def __init__(self, file):
        self.keyboard, terminal = pty.openpty()
        fcntl.ioctl(terminal, termios.TIOCSWINSZ, struct.pack("4H", 24, 80, 0, 0))
        self.program = subprocess.Popen(
            [os.environ["PROGRAM"], file],
            stdin=terminal,
            stdout=terminal,
            stderr=terminal,
            start_new_session=True,
            preexec_fn=lambda: fcntl.ioctl(0, termios.TIOCSCTTY, 0),
        )
        os.close(terminal)
        self.output = b""
        self.press("", "quit")

    def press(self, keys, expected=""):
        """Types the keys, and waits until the program has written the text."""
        os.write(self.keyboard, keys.encode())
        while expected.encode() not in self.output:
            assert self.read(60), (expected, self.output)

    def read(self, seconds):
        """Waits up to so long for more output, and returns whether any came."""
        is_ready = bool(select.select([self.keyboard], [], [], seconds)[0])
        if is_ready:
            self.output += os.read(self.keyboard, 4096)
        return is_ready

    def wait_until(self, is_done, seconds):
        """Keeps reading the output, so that the program can go on, until is_done() is true."""
        deadline = time.monotonic() + seconds
        while not is_done():
            assert time.monotonic() < deadline, self.output
            self.read(0.01)

    def wait(self):
        """Reads the rest of the output, and returns the exit code."""
        try:
            while chunk := os.read(self.keyboard, 4096):
                self.output += chunk
        except OSError:
            pass  # On Linux, this is how a read says that the program has closed the terminal.

        return self.close_terminal()

    def close_terminal(self):
        os.close(self.keyboard)
        return self.program.wait()


def export(name, text):
    """Opens the text, presses Ctrl-X and Ctrl-Q, and returns the export's folder."""
    pathlib.Path(f"{name}.txt").write_text(text)
    started = time.monotonic()
    editor = Editor(f"{name}.txt")
    editor.press(CTRL_X + CTRL_Q)
    assert editor.wait() == 0, editor.output
    print(f"{name}: {time.monotonic() - started:.1f} s")
    return pathlib.Path(f"exports/{name}-1")
