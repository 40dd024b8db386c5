#!/usr/bin/env python3
"""Answers the built program at a real terminal, which echoes what's typed unless it's told not to."""
import contextlib
import ctypes
import fcntl
import itertools
import json
import os
import pty
import random
import re
import resource
import select
import signal
import subprocess
import termios
import time
from pathlib import Path

PROGRAM = os.environ["PROGRAM"]
BACKSPACE, CTRL_W, CTRL_U = b"\x7f", b"\x17", b"\x15"


class Session:
    def __init__(self, command, form="form.json", folder="app", script='exec "$@"'):
        self.pid, self.terminal = pty.fork()
        if self.pid == 0:
            for number in [signal.SIGINT, signal.SIGHUP, signal.SIGTSTP]:
                signal.signal(number, signal.SIG_DFL)  # Whatever ran the tests may ignore them.
            os.execv("/bin/sh", ["sh", "-c", script, "sh", PROGRAM, command, form, folder])
        self.screen = b""
        self.seen = 0

    def wait_for(self, text):
        while text not in self.screen[self.seen:]:
            self.screen += os.read(self.terminal, 4096)
        self.seen = self.screen.index(text, self.seen) + len(text)

    def answer(self, prompt, keys):
        self.wait_for(prompt)
        self.type(keys)

    def type(self, keys):
        """Goes on reading the screen, since a long echo would otherwise fill it and stall."""
        while keys:
            if select.select([self.terminal], [self.terminal], [])[0]:
                self.screen += os.read(self.terminal, 4096)
            else:
                keys = keys[os.write(self.terminal, keys[:256]):]

    def exit_code(self):
        return os.waitstatus_to_exitcode(os.waitpid(self.pid, 0)[1])

    def rest(self):
        """Returns what a run that has ended printed after the last text that was waited for."""
        with contextlib.suppress(OSError):
            self.wait_for(b"\0")
        return self.screen[self.seen:]

    def echoes(self):
        return bool(termios.tcgetattr(self.terminal)[3] & termios.ECHO)


class Shell(Session):
    """An interactive bash, which puts the terminal in its own mode when a job stops."""

    def __init__(self, *arguments):
        super().__init__(*arguments, script="RUN=\"$*\" PS1='shell$ ' exec bash --norc +o history")
        self.answer(b"shell$ ", b"$RUN\r")

    def stop_and_resume(self, how, first=b""):
        """Stops the job with a signal or a key, and returns once fg has turned the echo off."""
        if isinstance(how, bytes):
            self.type(how)
        else:
            os.killpg(os.tcgetpgrp(self.terminal), how)
        self.answer(b"shell$ ", first + b"fg\r")
        self.wait_for(b"$RUN\r\n")
        wait_until(lambda: os.tcgetpgrp(self.terminal) != self.pid and not self.echoes())

    def wait_until_read(self):
        """What a job hasn't read when it stops goes to the shell."""
        time.sleep(0.2)  # Keys take a moment to be counted as unread.
        keys = os.open(f"/proc/{self.pid}/fd/0", os.O_RDONLY | os.O_NOCTTY)
        wait_until(lambda: fcntl.ioctl(keys, termios.FIONREAD, bytes(4)) == bytes(4))
        os.close(keys)

    def job_exit_code(self):
        self.answer(b"shell$ ", b"exit $?\r")
        return self.exit_code()


def wait_until(is_ready):
    deadline = time.monotonic() + 10
    while not is_ready():
        assert time.monotonic() < deadline, "waited in vain"
        time.sleep(0.01)


def write_form(name, ids, **fields):
    questions = [{"id": id, "ask": f"{id}?", **fields} for id in ids]
    Path(name).write_text(json.dumps({"id": "f", "title": "Form", "questions": questions}))


def saved_texts(folder):
    answers = json.loads(Path(folder, "draft/answers.json").read_text())["answers"]
    return {id: answer["value"]["text"] for id, answer in answers.items()}


def process_status(pid, field):
    lines = Path(f"/proc/{pid}/status").read_text().splitlines()
    return next(line.split()[1] for line in lines if line.startswith(f"{field}:"))


def may_lock_memory():
    cap_ipc_lock = 1 << 14
    is_unlimited = resource.getrlimit(resource.RLIMIT_MEMLOCK)[0] == resource.RLIM_INFINITY
    return is_unlimited or int(process_status("self", "CapEff"), 16) & cap_ipc_lock


def forgo_memory_lock():
    """Gives up the right to lock memory. Only root has the capability to drop."""
    pr_capbset_drop, cap_ipc_lock = 24, 14
    ctypes.CDLL(None).prctl(pr_capbset_drop, cap_ipc_lock, 0, 0, 0)
    resource.setrlimit(resource.RLIMIT_MEMLOCK, (0, 0))


signal.alarm(120)
os.environ["PICKUP_KEY"] = "0123456789abcdef"
Path("form.json").write_text(json.dumps({"id": "f", "title": "Form", "questions": [
    {"id": "name", "ask": "Name?"},
    {"id": "town", "ask": "Town?"},
    {"id": "pin", "ask": "PIN?", "secret": True},
]}))

# A line that the terminal has cut short isn't saved, and Ctrl-C keeps the answers before it.
session = Session("fill")
session.answer(b"> ", b"x" * 5000 + b"\r")
session.wait_for(b"more than a terminal can take")
session.answer(b"> ", b"Ann\r")
session.answer(b"> ", b"Lee\x03")
assert session.exit_code() == -signal.SIGINT

session = Session("fill")
session.answer(b"> ", b"Leeds\r")
assert session.exit_code() == 0 and b"Name?" not in session.screen

# Enter keeps an answer that's asked again, and Ctrl-D stops at the next one.
Path("form.json").write_text(Path("form.json").read_text().replace("?", ", please?"))
for keys, exit_code in [([b"\r", b"\x04"], 3), ([b" \r"], 0)]:
    session = Session("fill")
    for key in keys:
        session.wait_for(b"Enter to keep")
        session.answer(b"> ", key)
    assert session.exit_code() == exit_code

# Stopping at a secret gives the terminal its echo back.
session = Session("submit")
session.answer(b"secret> ", b"open ses\x03")
session.wait_for(b"stopped")
assert session.exit_code() == 3 and session.echoes()

# A secret has the same limit on its line as any other answer.
session = Session("submit")
session.answer(b"secret> ", b"x" * 5000 + b"\r")
session.wait_for(b"more than a terminal can take")
session.answer(b"secret> ", b"open sesame\r")
assert resource.prlimit(session.pid, resource.RLIMIT_CORE) in [(1, 1), (0, 0)]
if may_lock_memory():
    assert int(process_status(session.pid, "VmLck")) >= int(process_status(session.pid, "VmData"))
assert session.screen.count(b"swap") == (process_status(session.pid, "VmLck") == "0")
session.answer(b"again> ", b"open sesame\r")
session.answer(b"> ", b"yes\r")
session.wait_for(b"Seal:")
assert session.exit_code() == 0
assert b"name: Ann\r\n  town: Leeds\r\n" in session.screen and b"sesame" not in session.screen

# The bank's run turns core dumps off too. Its limits can be read until it has been reaped.
reveal = subprocess.Popen([PROGRAM, "reveal-secrets", "app/submitted"], stdout=subprocess.PIPE)
os.waitid(os.P_PID, reveal.pid, os.WEXITED | os.WNOWAIT)
assert resource.prlimit(reveal.pid, resource.RLIMIT_CORE) in [(1, 1), (0, 0)]
assert reveal.communicate()[0] == b"pin: open sesame\n" and reveal.returncode == 0

# When the system refuses to lock memory, the run says so and goes on.
unlocked = subprocess.run([PROGRAM, "reveal-secrets", "app/submitted"], capture_output=True,
                          check=True, preexec_fn=forgo_memory_lock)
assert unlocked.stdout == b"pin: open sesame\n"
assert unlocked.stderr.count(b"\n") == 1 and b"swap" in unlocked.stderr
subprocess.run(["chmod", "-R", "u+w", "app"], check=True)

# A long line that's been edited is refused, and isn't saved in part.
write_form("why.json", ["why"])
numbers = " ".join(str(number) for number in range(1000, 2200)).encode()
session = Session("fill", "why.json", "long")
for edits in [BACKSPACE, BACKSPACE * 3000, CTRL_W + b"end"]:
    session.answer(b"> ", numbers + edits + b"\r")
    session.wait_for(b"\n")
    session.wait_for(b"\n")
    assert saved_texts("long") == {}, f"saved {len(saved_texts('long')['why'])} characters"
session.answer(b"> ", numbers + CTRL_U + b"short\r")
session.wait_for(b"complete")
assert session.exit_code() == 0 and saved_texts("long") == {"why": "short"}
assert session.screen.count(b"more than a terminal can take") == 3


def edit_line(keys):
    """Returns what these keys leave, and the most that the line ever held."""
    line, most = b"", 0
    for key in re.findall(b".", keys):
        if key == BACKSPACE:
            line = line[:-1]
        elif key == CTRL_W:
            line = re.sub(rb"^\W*\w*", b"", line[::-1])[::-1]
        elif key == CTRL_U:
            line = b""
        else:
            line += key
        most = max(most, len(line))
    return line, most


def draw_keys(draw):
    def paste(size):
        return bytes(draw.choices(b"abcXYZ019_ -.", k=size))

    first = paste(draw.choice([0, 5, 40, draw.randint(4080, 4100), draw.randint(4100, 9000)]))
    edits = [draw.choice([BACKSPACE, BACKSPACE * draw.randint(2, 3000), CTRL_W, CTRL_U, paste(9)])
             for _ in range(draw.randint(0, 4))]
    return first + b"".join(edits) + b"!"


# Whatever is pasted and edited, what's left is saved exactly, or else a line that grew too long is
# refused. Each comes straight after another line, so it arrives while that one is being saved.
draw = random.Random(1)
write_form("drawn.json", [f"{name}{turn}" for turn in range(60) for name in "abc"])
session = Session("fill", "drawn.json", "drawn")
for turn in range(60):
    keys = draw_keys(draw)
    left, most = edit_line(keys)
    session.wait_for(f"a{turn}?".encode())
    session.answer(b"> ", b"first\r" + keys + b"\rspare\r")
    session.wait_for(f"c{turn}?".encode())
    saved = saved_texts("drawn")[f"b{turn}"].encode()
    if saved == b"spare":
        assert most >= 4095, f"turn {turn}: a line of at most {most} bytes was refused"
        session.type(b"last\r")
    else:
        assert saved == left.strip(), f"turn {turn}: saved {len(saved)} bytes of {len(left)}"
        assert len(left) < 4095
session.wait_for(b"complete")
assert session.exit_code() == 0

# Lines that are typed early, or pasted at once, all count. The rest is left for the next program.
write_form("two.json", ["name", "town"])
session = Session("fill", "two.json", "early", script='read go; "$@"; "$1" change "$3" "$4" town')
session.type(b"go\rAnn\r")
session.wait_for(b"town?")
session.answer(b"> ", b"Leedx" + BACKSPACE + b"s\rYork\r")
session.wait_for(b"Leedx\b \bs\r\n")
session.wait_for(b"You had said: Leeds\r\n")
assert session.exit_code() == 0 and session.echoes()
assert saved_texts("early") == {"name": "Ann", "town": "York"}
assert not re.search(rb"[^\r]\n", session.screen)

session = Session("fill", "two.json", "ended", script='read go; exec "$@"')
session.type(b"go\rAnn\r\x04")
assert session.exit_code() == 3 and saved_texts("ended") == {"name": "Ann"}

# An answer is echoed on the screen, and not in a log.
session = Session("fill", "two.json", "logged", script='exec "$@" > log 2>&1')
wait_until(lambda: not session.echoes())
session.type(b"Ann\rLeeds\r")
session.wait_for(b"Ann\r\nLeeds\r\n")
assert session.exit_code() == 0 and "Ann" not in Path("log").read_text()

# A signal gives the terminal its echo back, and Ctrl-C reaches the script that ran the program.
for number in [signal.SIGINT, signal.SIGTERM, signal.SIGHUP]:
    session = Session("fill", "two.json", "signaled")
    session.wait_for(b"> ")
    os.kill(session.pid, number)
    assert session.exit_code() == -number and session.echoes() and session.rest() == b""
session = Session("fill", "two.json", "signaled", script='trap "exit 7" INT; "$@"; exit 8')
session.answer(b"> ", b"An\x03Bob\r")
assert session.exit_code() == 7 and session.echoes() and saved_texts("signaled") == {}

# Ctrl-C doesn't wait for a large attachment to be copied.
write_form("scan.json", ["scan"], type="file")
with open("huge", "wb") as huge:
    huge.truncate(4 << 30)
session = Session("fill", "scan.json", "copying")
session.answer(b"> ", b"huge\r")
wait_until(lambda: os.listdir("copying/draft/attachments"))
session.type(b"\x03")
assert session.exit_code() == -signal.SIGINT and saved_texts("copying") == {}

# After a stop and fg, a long line is still refused, and what's typed is echoed just once.
for turn, how in enumerate([b"\x1a", signal.SIGTSTP, signal.SIGSTOP]):
    shell = Shell("fill", "why.json", f"resumed{turn}")
    shell.wait_for(b"> ")
    shell.stop_and_resume(how)
    shell.type(numbers + BACKSPACE * 3000 + b"\r")
    shell.answer(b"more than a terminal can take", b"because\r")
    assert shell.job_exit_code() == 0 and saved_texts(f"resumed{turn}") == {"why": "because"}
    assert shell.screen.count(b"because") == 1


def start_submitting(folder):
    subprocess.run([PROGRAM, "fill", "form.json", folder], input=b"Ann\nLeeds\n", check=True,
                   capture_output=True)
    return Shell("submit", "form.json", folder)


# A secret stays hidden after a stop and fg.
shell = start_submitting("stopped")
shell.wait_for(b"secret> ")
shell.stop_and_resume(signal.SIGTSTP)
shell.type(b"sesame\r")
shell.answer(b"again> ", b"sesame\r")
shell.answer(b"> ", b"no\r")
assert shell.job_exit_code() == 3 and b"sesame" not in shell.screen

# However a run is stopped and resumed, at whichever prompt and however often, no part of a secret is
# shown or lost. The terminal ends up as it was.
ways = itertools.product([signal.SIGTSTP, signal.SIGSTOP], [b"", b"bg; sleep 0.2; "], [1, 2])
for turn, (number, first, times) in enumerate(ways):
    shell = start_submitting(f"stopped{turn}")
    for prompt in [b"secret> ", b"again> "]:
        shell.wait_for(prompt)
        for piece in [b"QQ", b"ZZ"][:times]:
            shell.stop_and_resume(number, first)
            shell.type(piece)
            shell.wait_until_read()
        shell.type(b"\r")
    shell.answer(b"> ", b"yes\r")
    shell.wait_for(b"yes\r\nReceipt for: Form\r\n")
    assert shell.job_exit_code() == 0 and b"QQ" not in shell.screen and b"ZZ" not in shell.screen
    revealed = subprocess.run([PROGRAM, "reveal-secrets", f"stopped{turn}/submitted"],
                              check=True, capture_output=True)
    assert revealed.stdout == b"pin: " + b"QQZZ"[:2 * times] + b"\n"
subprocess.run(["chmod", "-R", "u+w", "."], check=True)
