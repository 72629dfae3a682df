#!/usr/bin/env python3
"""Plays the built program, $PROGRAM, on a huge terminal, with the longest river and the last valley."""
import fcntl
import os
import pty
import select
import struct
import subprocess
import termios
import time

keyboard, terminal = pty.openpty()
fcntl.ioctl(terminal, termios.TIOCSWINSZ, struct.pack("4H", 200, 500, 0, 0))
command = [os.environ["PROGRAM"], "--valley", "4294967295"]
program = subprocess.Popen(command, stdin=terminal, stdout=terminal, stderr=subprocess.PIPE)
os.close(terminal)


def wait_for(text):
    output, deadline = b"", time.monotonic() + 30
    while text not in output:
        assert time.monotonic() < deadline, f"it didn't show {text}"
        if select.select([keyboard], [], [], 1)[0]:
            output += os.read(keyboard, 1 << 16)


# Only what changes is sent to the terminal, so Ctrl-L asks for the whole screen after each step.
def press(keys, expected):
    os.write(keyboard, keys + b"\x0c")
    wait_for(expected)


try:
    wait_for(b"choose a river")
    press(b"3", b"valley 4294967295")
    press(b"", b"ice in 14,500")
    press(b"aqd" * 100, b"limit 3")
    wait_for(b"Shielded by rubble")
    press(b"w", b"nearly full")
    press(b"s", b"in flood")
    press(b" n", b"valley 0")

    os.write(keyboard, b" q")
    try:
        while os.read(keyboard, 1 << 16):
            pass
    except OSError:
        pass  # On Linux, this is how a read says that the program has closed the terminal.

    assert program.wait() == 0

    # The game survives a panic in its view, and reports it here. A development build also writes
    # notes here about what was slow, which depend on the machine.
    reports = [line for line in program.stderr.read().splitlines() if not line.startswith(b"  ")]
    notes = (b"note: ", b"A task has held its core", b"in a task whose parent")
    assert all(line.startswith(notes) for line in reports), reports
finally:
    program.kill()
