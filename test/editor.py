"""Drives the built program, $PROGRAM, for the scripts beside this file."""
import fcntl
import os
import pathlib
import pty
import struct
import subprocess
import termios
import time


def export(name, text):
    """Opens the text, presses Ctrl-X and Ctrl-Q, and returns the export's folder."""
    pathlib.Path(f"{name}.txt").write_text(text)
    keyboard, terminal = pty.openpty()
    fcntl.ioctl(terminal, termios.TIOCSWINSZ, struct.pack("4H", 24, 80, 0, 0))
    started = time.monotonic()
    program = subprocess.Popen([os.environ["PROGRAM"], f"{name}.txt"], stdin=terminal, stdout=terminal)
    os.close(terminal)

    screen = b""
    while b"quit" not in screen:
        screen += os.read(keyboard, 4096)
    os.write(keyboard, b"\x18\x11")
    try:
        while os.read(keyboard, 4096):
            pass
    except OSError:
        pass  # On Linux, this is how a read says that the program has closed the terminal.

    os.close(keyboard)
    assert program.wait() == 0
    print(f"{name}: {time.monotonic() - started:.1f} s")
    return pathlib.Path(f"exports/{name}-1")
