#!/usr/bin/env python3
"""Presses Ctrl-Z in the built program, PROGRAM, and reads its file while it's really stopped.

The simulated machine of the other tests has no job control. This script stands in for the shell:
it owns a terminal, and runs the game as a job on it.
"""
import fcntl
import json
import os
import select
import signal
import subprocess
import sys
import termios

RIGHT, CTRL_Q, CTRL_Z = b"\x1b[C", b"\x11", b"\x1a"
LEAVE_FULL_SCREEN = "\x1b[?1049l"

# Only a process that doesn't lead a group can start a session.
if child := os.fork():
    sys.exit(os.waitstatus_to_exitcode(os.waitpid(child, 0)[1]))

os.setsid()
signal.alarm(60)
keyboard, terminal = os.openpty()
fcntl.ioctl(terminal, termios.TIOCSCTTY, 0)


def enter_foreground():
    os.setpgid(0, 0)
    signal.pthread_sigmask(signal.SIG_BLOCK, [signal.SIGTTOU])
    os.tcsetpgrp(0, os.getpid())
    signal.pthread_sigmask(signal.SIG_UNBLOCK, [signal.SIGTTOU])


def wait_for(text):
    shown = b""
    while text.encode() not in shown:
        assert select.select([keyboard], [], [], 10)[0], f"it didn't show {text!r}, but {shown}"
        shown += os.read(keyboard, 65536)


def saved_words(file):
    with open(file) as opened:
        return [guess["words"] for guess in json.load(opened)["guesses"]]


for is_killed in [False, True]:
    file = "killed.json" if is_killed else "resumed.json"
    game = subprocess.Popen(
        [os.environ["PROGRAM"], file, "--box", "1"],
        stdin=terminal,
        stdout=terminal,
        env={"TERM": "xterm"},
        preexec_fn=enter_foreground,
    )

    try:
        wait_for("cataloger")
        os.write(keyboard, b"\rto\r" + RIGHT + b"bak" + CTRL_Z)
        wait_for(LEAVE_FULL_SCREEN)
        assert os.WIFSTOPPED(os.waitpid(game.pid, os.WUNTRACED)[1])
        assert saved_words(file) == ["to"]
        if not is_killed:
            game.send_signal(signal.SIGCONT)
            wait_for("bak")
            os.write(keyboard, b"er\r" + CTRL_Q)
            wait_for(LEAVE_FULL_SCREEN)
            assert game.wait() == 0
    finally:
        game.kill()
        game.wait()

    assert saved_words(file) == (["to"] if is_killed else ["to", "baker"])
