#!/usr/bin/env python3
# Types ahead of $PROGRAM on a real terminal, where Ctrl-D ends just one read, and not the input.
import os
import pty
import select
import subprocess
import termios

COMMAND = [os.environ["PROGRAM"], "--seed", "1"]


# Types each of the keys once its cue has been printed, and expects what a pipe prints for `meant`.
def check(cues, meant):
    keyboard, terminal = pty.openpty()
    modes = termios.tcgetattr(terminal)
    modes[1] &= ~termios.OPOST
    modes[3] &= ~termios.ECHO
    termios.tcsetattr(terminal, termios.TCSANOW, modes)
    expected = subprocess.run(COMMAND, input=meant, stdout=subprocess.PIPE, check=True).stdout
    evening = subprocess.Popen(COMMAND, stdin=terminal, stdout=terminal)
    try:
        printed, seen = b"", 0
        for cue, keys in cues + [(b"The hammers go quiet. Fitz 0, Ivy 0.\n\n", b"")]:
            while cue not in printed[seen:]:
                assert select.select([keyboard], [], [], 30)[0], (cue, printed)
                printed += os.read(keyboard, 65536)
            seen = printed.index(cue, seen) + len(cue)
            os.write(keyboard, keys)
        assert evening.wait(30) == 0 and printed == expected, printed
    finally:
        evening.kill()


# Enter twice during the first round, then an order, another Enter and Ctrl-D.
check([(b"Judge?", b"\n"), (b"--- Round 1", b"\n\nshow\n \n\x04")], b"\nshow\n")

# During the welcome, an order that's half sent by Ctrl-D, and finished after the prompt.
check([(b"HAMMER", b"\nsh\x04"), (b"Judge?", b"ow\n\n\x04")], b"show\n")
