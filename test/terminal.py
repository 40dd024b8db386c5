#!/usr/bin/env python3
"""Tests what only a real terminal, shell or process shows: editing, echo, signals and memory limits.

Each test has an empty folder of its own. To run some: PROGRAM=$PWD/tmp/pickup test/terminal.py -k WORD
"""
import ctypes
import itertools
import json
import os
import random
import re
import resource
import signal
import subprocess
import tempfile
import unittest
from pathlib import Path

from sessions import PROGRAM, Session, Shell, wait_until

BACKSPACE, CTRL_W, CTRL_U = b"\x7f", b"\x17", b"\x15"
CTRL_C, CTRL_D, CTRL_Z = b"\x03", b"\x04", b"\x1a"
LONG_PASTE = " ".join(str(number) for number in range(1000, 2200)).encode()
TOO_LONG = b"more than a terminal can take"
NO_CORE_DUMPS = [(1, 1), (0, 0)]


def question(id, **fields):
    return {"id": id, "ask": f"{id}?", **fields}


def write_form(*questions):
    Path("form.json").write_text(json.dumps({"id": "f", "title": "Form", "questions": questions}))


def run(*arguments, **options):
    """Runs a command that has to succeed, with no terminal."""
    return subprocess.run([PROGRAM, *arguments], check=True, capture_output=True, **options)


def make_draft():
    """Leaves a draft that's ready to submit, with one secret to ask."""
    write_form(question("name"), question("town"), question("pin", secret=True))
    run("fill", "form.json", "app", input=b"Ann\nLeeds\n")


def make_submission():
    make_draft()
    run("submit", "form.json", "app", input=b"open sesame\nyes\n")


def saved_texts():
    answers = json.loads(Path("app/draft/answers.json").read_text())["answers"]
    return {id: answer["value"]["text"] for id, answer in answers.items()}


def process_status(pid, field):
    lines = Path(f"/proc/{pid}/status").read_text().splitlines()
    return next(line.split()[1] for line in lines if line.startswith(f"{field}:"))


def may_lock_memory():
    cap_ipc_lock = 1 << 14
    is_unlimited = resource.getrlimit(resource.RLIMIT_MEMLOCK)[0] == resource.RLIM_INFINITY
    return is_unlimited or int(process_status("self", "CapEff"), 16) & cap_ipc_lock


def forgo_memory_lock():
    """Gives up the right to lock memory. Only root has the capability to drop."""
    pr_capbset_drop, cap_ipc_lock = 24, 14
    ctypes.CDLL(None).prctl(pr_capbset_drop, cap_ipc_lock, 0, 0, 0)
    resource.setrlimit(resource.RLIMIT_MEMLOCK, (0, 0))


def edit_line(keys):
    """A plain model of editing. Returns what these keys leave, and the most that the line ever held."""
    line, most = b"", 0
    for key in re.findall(b".", keys):
        if key == BACKSPACE:
            line = line[:-1]
        elif key == CTRL_W:
            line = re.sub(rb"^\W*\w*", b"", line[::-1])[::-1]
        elif key == CTRL_U:
            line = b""
        else:
            line += key
        most = max(most, len(line))
    return line, most


def draw_keys(draw):
    def paste(size):
        return bytes(draw.choices(b"abcXYZ019_ -.", k=size))

    first = paste(draw.choice([0, 5, 40, draw.randint(4080, 4100), draw.randint(4100, 9000)]))
    edits = [draw.choice([BACKSPACE, BACKSPACE * draw.randint(2, 3000), CTRL_W, CTRL_U, paste(9)])
             for _ in range(draw.randint(0, 4))]
    return first + b"".join(edits) + b"!"


class TerminalTest(unittest.TestCase):
    def setUp(self):
        signal.signal(signal.SIGALRM, lambda *_: self.fail("timed out"))
        signal.alarm(120)
        self.enter_empty_folder()

    def enter_empty_folder(self):
        folder = tempfile.TemporaryDirectory(dir=os.getcwd())
        self.addCleanup(folder.cleanup)
        self.addCleanup(os.chdir, os.getcwd())
        os.chdir(folder.name)


class Lines(TerminalTest):
    def test_a_long_line_is_refused_and_ctrl_c_keeps_the_earlier_answers(self):
        write_form(question("name"), question("town"))
        session = Session("fill")
        session.answer(b"> ", b"x" * 5000 + b"\r")
        session.wait_for(TOO_LONG)
        session.answer(b"> ", b"Ann\r")
        session.answer(b"> ", b"Lee" + CTRL_C)
        assert session.exit_code() == -signal.SIGINT

        session = Session("fill")
        session.answer(b"> ", b"Leeds\r")
        assert session.exit_code() == 0 and b"name?" not in session.screen
        assert saved_texts() == {"name": "Ann", "town": "Leeds"}

    def test_enter_keeps_an_answer_and_ctrl_d_stops_at_the_next(self):
        make_draft()
        write_form(question("name", ask="Name, please?"), question("town", ask="Town, please?"))
        for keys, exit_code in [([b"\r", CTRL_D], 3), ([b" \r"], 0)]:
            session = Session("fill")
            for key in keys:
                session.wait_for(b"Enter to keep")
                session.answer(b"> ", key)
            assert session.exit_code() == exit_code
        assert saved_texts() == {"name": "Ann", "town": "Leeds"}

    def test_a_long_line_that_is_edited_is_not_saved_in_part(self):
        write_form(question("why"))
        session = Session("fill")
        for edits in [BACKSPACE, BACKSPACE * 3000, CTRL_W + b"end"]:
            session.answer(b"> ", LONG_PASTE + edits + b"\r")
            session.wait_for(b"\n")
            session.wait_for(b"\n")
            assert saved_texts() == {}, f"saved {len(saved_texts()['why'])} characters"
        session.answer(b"> ", LONG_PASTE + CTRL_U + b"short\r")
        session.wait_for(b"complete")
        assert session.exit_code() == 0 and saved_texts() == {"why": "short"}
        assert session.screen.count(TOO_LONG) == 3

    def test_any_paste_and_edits_are_saved_exactly_or_refused_as_too_long(self):
        draw = random.Random(1)
        write_form(*[question(f"{name}{turn}") for turn in range(60) for name in "abc"])
        session = Session("fill")
        for turn in range(60):
            keys = draw_keys(draw)
            left, most = edit_line(keys)
            session.wait_for(f"a{turn}?".encode())

            # The keys come straight after another line, so they arrive while that's being saved.
            session.answer(b"> ", b"first\r" + keys + b"\rspare\r")
            session.wait_for(f"c{turn}?".encode())
            saved = saved_texts()[f"b{turn}"].encode()
            if saved == b"spare":
                assert most >= 4095, f"turn {turn}: a line of at most {most} bytes was refused"
                session.type(b"last\r")
            else:
                assert saved == left.strip(), f"turn {turn}: saved {len(saved)} bytes of {len(left)}"
                assert len(left) < 4095
        session.wait_for(b"complete")
        assert session.exit_code() == 0

    def test_change_refuses_a_long_line_that_arrives_between_two_questions(self):
        make_draft()
        write_form(question("name"), question("why"))
        session = Session("change", script='exec "$@" name')
        session.answer(b"> ", b"Bob\r" + LONG_PASTE + BACKSPACE + b"\rshort\r")
        session.wait_for(b"complete")
        assert session.exit_code() == 0 and saved_texts() == {"name": "Bob", "why": "short"}

    def test_early_and_pasted_lines_count_and_the_rest_is_left_for_the_next_program(self):
        write_form(question("name"), question("town"))
        session = Session("fill", script='read go; "$@"; "$1" change form.json app town')
        session.type(b"go\rAnn\r")
        session.wait_for(b"town?")
        session.answer(b"> ", b"Leedx" + BACKSPACE + b"s\rYork\r")
        session.wait_for(b"Leedx\b \bs\r\n")
        session.wait_for(b"You had said: Leeds\r\n")
        assert session.exit_code() == 0 and session.echoes()
        assert saved_texts() == {"name": "Ann", "town": "York"}
        assert not re.search(rb"[^\r]\n", session.screen)

    def test_an_early_ctrl_d_stops_the_run(self):
        write_form(question("name"), question("town"))
        session = Session("fill", script='read go; exec "$@"')
        session.type(b"go\rAnn\r" + CTRL_D)
        assert session.exit_code() == 3 and saved_texts() == {"name": "Ann"}

    def test_an_answer_is_echoed_on_the_screen_and_not_in_a_log(self):
        write_form(question("name"), question("town"))
        session = Session("fill", script='exec "$@" > log 2>&1')
        wait_until(lambda: not session.echoes())
        session.type(b"Ann\rLeeds\r")
        session.wait_for(b"Ann\r\nLeeds\r\n")
        assert session.exit_code() == 0 and "Ann" not in Path("log").read_text()


class Signals(TerminalTest):
    def test_a_signal_gives_the_terminal_its_echo_back(self):
        write_form(question("name"), question("town"))
        for number in [signal.SIGINT, signal.SIGTERM, signal.SIGHUP]:
            session = Session("fill")
            session.wait_for(b"> ")
            os.kill(session.pid, number)
            assert session.exit_code() == -number and session.echoes() and session.rest() == b""

    def test_ctrl_c_reaches_the_script_that_ran_the_program(self):
        write_form(question("name"), question("town"))
        session = Session("fill", script='trap "exit 7" INT; "$@"; exit 8')
        session.answer(b"> ", b"An" + CTRL_C + b"Bob\r")
        assert session.exit_code() == 7 and session.echoes() and saved_texts() == {}

    def test_ctrl_c_does_not_wait_for_a_large_attachment_to_be_copied(self):
        write_form(question("scan", type="file"))
        with open("huge", "wb") as huge:
            huge.truncate(4 << 30)
        session = Session("fill")
        session.answer(b"> ", b"huge\r")
        wait_until(lambda: os.listdir("app/draft/attachments"))
        session.type(CTRL_C)
        assert session.exit_code() == -signal.SIGINT and saved_texts() == {}

    def test_after_fg_a_long_line_is_still_refused_and_keys_are_echoed_once(self):
        for how in [CTRL_Z, signal.SIGTSTP, signal.SIGSTOP]:
            self.enter_empty_folder()
            write_form(question("why"))
            shell = Shell("fill")
            shell.wait_for(b"> ")
            shell.stop_and_resume(how)
            shell.type(LONG_PASTE + BACKSPACE * 3000 + b"\r")
            shell.answer(TOO_LONG, b"because\r")
            assert shell.job_exit_code() == 0 and saved_texts() == {"why": "because"}
            assert shell.screen.count(b"because") == 1


class Secrets(TerminalTest):
    def test_stopping_at_a_secret_gives_the_terminal_its_echo_back(self):
        make_draft()
        session = Session("submit")
        session.answer(b"secret> ", b"open ses" + CTRL_C)
        session.wait_for(b"stopped")
        assert session.exit_code() == 3 and session.echoes()
        assert saved_texts() == {"name": "Ann", "town": "Leeds"}

    def test_a_secret_is_hidden_and_has_the_same_limit_as_any_line(self):
        make_draft()
        session = Session("submit")
        session.answer(b"secret> ", b"x" * 5000 + b"\r")
        session.wait_for(TOO_LONG)
        session.answer(b"secret> ", b"open sesame\r")
        session.answer(b"again> ", b"open sesame\r")
        session.answer(b"> ", b"yes\r")
        session.wait_for(b"Seal:")
        assert session.exit_code() == 0
        assert b"name: Ann\r\n  town: Leeds\r\n" in session.screen and b"sesame" not in session.screen
        assert run("reveal-secrets", "app/submitted").stdout == b"pin: open sesame\n"

    def test_nothing_that_is_typed_reaches_a_redirected_receipt(self):
        for redirect in ["> receipt", "2>&1 > receipt | tee log"]:
            self.enter_empty_folder()
            make_draft()
            session = Session("submit", script=f'"$@" {redirect}')
            session.answer(b"secret> ", b"sesame\r")
            session.answer(b"again> ", b"sesame\r")
            session.answer(b"> ", b"yes\r")
            session.wait_for(b"yes\r\n")
            assert session.exit_code() == 0
            assert Path("receipt").read_bytes() == Path("app/submitted/receipt.txt").read_bytes()

    def test_a_secret_stays_hidden_after_a_stop_and_fg(self):
        make_draft()
        shell = Shell("submit")
        shell.wait_for(b"secret> ")
        shell.stop_and_resume(signal.SIGTSTP)
        shell.type(b"sesame\r")
        shell.answer(b"again> ", b"sesame\r")
        shell.answer(b"> ", b"no\r")
        assert shell.job_exit_code() == 3 and b"sesame" not in shell.screen

    def test_no_way_to_stop_and_resume_shows_or_loses_part_of_a_secret(self):
        ways = itertools.product([signal.SIGTSTP, signal.SIGSTOP], [b"", b"bg; sleep 0.2; "], [1, 2])
        for number, first, times in ways:
            self.enter_empty_folder()
            make_draft()
            shell = Shell("submit")
            for prompt in [b"secret> ", b"again> "]:
                shell.wait_for(prompt)
                for piece in [b"QQ", b"ZZ"][:times]:
                    shell.stop_and_resume(number, first)
                    shell.type(piece)
                    shell.wait_until_read()
                shell.type(b"\r")
            shell.answer(b"> ", b"yes\r")
            shell.wait_for(b"yes\r\nReceipt for: Form\r\n")  # The terminal is back in its own mode.
            assert shell.job_exit_code() == 0
            assert b"QQ" not in shell.screen and b"ZZ" not in shell.screen
            revealed = run("reveal-secrets", "app/submitted")
            assert revealed.stdout == b"pin: " + b"QQZZ"[:2 * times] + b"\n"

    def test_submit_turns_core_dumps_off_and_locks_memory_or_warns(self):
        make_draft()
        session = Session("submit")
        session.answer(b"secret> ", b"open sesame\r")
        assert resource.prlimit(session.pid, resource.RLIMIT_CORE) in NO_CORE_DUMPS
        if may_lock_memory():
            locked = int(process_status(session.pid, "VmLck"))
            assert locked >= int(process_status(session.pid, "VmData"))
        assert session.screen.count(b"swap") == (process_status(session.pid, "VmLck") == "0")
        session.answer(b"again> ", CTRL_C)
        assert session.exit_code() == 3

    def test_reveal_turns_core_dumps_off(self):
        make_submission()
        reveal = subprocess.Popen([PROGRAM, "reveal-secrets", "app/submitted"], stdout=subprocess.PIPE)

        # Its limits can be read until it has been reaped.
        os.waitid(os.P_PID, reveal.pid, os.WEXITED | os.WNOWAIT)
        assert resource.prlimit(reveal.pid, resource.RLIMIT_CORE) in NO_CORE_DUMPS
        assert reveal.communicate()[0] == b"pin: open sesame\n" and reveal.returncode == 0

    def test_reveal_warns_and_goes_on_if_memory_cannot_be_locked(self):
        make_submission()
        unlocked = run("reveal-secrets", "app/submitted", preexec_fn=forgo_memory_lock)
        assert unlocked.stdout == b"pin: open sesame\n"
        assert unlocked.stderr.count(b"\n") == 1 and b"swap" in unlocked.stderr


if __name__ == "__main__":
    os.environ["PICKUP_KEY"] = "0123456789abcdef"
    unittest.main()
