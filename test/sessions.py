"""Runs the built program at a real terminal, for terminal.py."""
import contextlib
import fcntl
import os
import pty
import select
import signal
import termios
import time

PROGRAM = os.environ["PROGRAM"]


def wait_until(is_ready):
    deadline = time.monotonic() + 10
    while not is_ready():
        assert time.monotonic() < deadline, "waited in vain"
        time.sleep(0.01)


class Session:
    """One command on form.json and the folder app. In `script`, "$@" is that whole command line."""

    def __init__(self, command, script='exec "$@"'):
        self.pid, self.terminal = pty.fork()
        if self.pid == 0:
            for number in [signal.SIGINT, signal.SIGHUP, signal.SIGTSTP]:
                signal.signal(number, signal.SIG_DFL)  # Whatever ran the tests may ignore them.
            os.execv("/bin/sh", ["sh", "-c", script, "sh", PROGRAM, command, "form.json", "app"])
        self.screen = b""
        self.seen = 0

    def wait_for(self, text):
        while text not in self.screen[self.seen:]:
            self.screen += os.read(self.terminal, 4096)
        self.seen = self.screen.index(text, self.seen) + len(text)

    def answer(self, prompt, keys):
        self.wait_for(prompt)
        self.type(keys)

    def type(self, keys):
        """Goes on reading the screen, since a long echo would otherwise fill it and stall."""
        while keys:
            if select.select([self.terminal], [self.terminal], [])[0]:
                self.screen += os.read(self.terminal, 4096)
            else:
                keys = keys[os.write(self.terminal, keys[:256]):]

    def exit_code(self):
        return os.waitstatus_to_exitcode(os.waitpid(self.pid, 0)[1])

    def rest(self):
        """Returns what a run that has ended printed after the last text that was waited for."""
        with contextlib.suppress(OSError):
            self.wait_for(b"\0")
        return self.screen[self.seen:]

    def echoes(self):
        return bool(termios.tcgetattr(self.terminal)[3] & termios.ECHO)


class Shell(Session):
    """An interactive bash, which puts the terminal in its own mode when a job stops."""

    def __init__(self, command):
        super().__init__(command, script="RUN=\"$*\" PS1='shell$ ' exec bash --norc +o history")
        self.answer(b"shell$ ", b"$RUN\r")

    def stop_and_resume(self, how, first=b""):
        """Stops the job with a signal or a key, and returns once fg has turned the echo off."""
        if isinstance(how, bytes):
            self.type(how)
        else:
            os.killpg(os.tcgetpgrp(self.terminal), how)
        self.answer(b"shell$ ", first + b"fg\r")
        self.wait_for(b"$RUN\r\n")
        wait_until(lambda: os.tcgetpgrp(self.terminal) != self.pid and not self.echoes())

    def wait_until_read(self):
        """What a job hasn't read when it stops goes to the shell."""
        time.sleep(0.2)  # Keys take a moment to be counted as unread.
        keys = os.open(f"/proc/{self.pid}/fd/0", os.O_RDONLY | os.O_NOCTTY)
        wait_until(lambda: fcntl.ioctl(keys, termios.FIONREAD, bytes(4)) == bytes(4))
        os.close(keys)

    def job_exit_code(self):
        self.answer(b"shell$ ", b"exit $?\r")
        return self.exit_code()
