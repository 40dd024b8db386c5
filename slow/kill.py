#!/usr/bin/env python3
"""Kills a real submission and a real removal at each system call that changes a file, and looks at
what's left.

It needs strace, and can take a few minutes: slow/kill.py PROGRAM
"""
import collections
import itertools
import json
import os
import shutil
import subprocess
import sys
import tempfile
from pathlib import Path

PROGRAM = os.path.abspath(sys.argv[1])
SECRET = b"open sesame"
CALLS = """openat openat2 write pwrite64 mkdir mkdirat rename renameat renameat2 unlink unlinkat rmdir
    chmod fchmod fchmodat fchmodat2 fsync fdatasync""".split()
FORM = {"id": "f", "title": "Form", "questions": [
    {"id": "rents", "ask": "Do you rent?", "type": "yes_no"},
    {"id": "lease", "ask": "Lease?", "type": "file", "when": [{"question": "rents", "is": ["yes"]}]},
    {"id": "deed", "ask": "Deed?", "type": "file", "when": [{"question": "rents", "is": ["no"]}]},
    {"id": "pin", "ask": "PIN?", "secret": True},
]}
JOBS = {"id": "f", "title": "Form", "questions": [
    {"id": "jobs", "type": "group", "ask": "Another?", "max": 2, "questions": [
        {"id": "employer", "ask": "Employer?"},
        {"id": "slip", "ask": "Slip?", "type": "file"},
    ]},
]}


def run(*arguments, typed=b""):
    return subprocess.run([PROGRAM, *arguments], input=typed, capture_output=True, check=True).stdout


def submit(*wrapper):
    command = [*wrapper, PROGRAM, "submit", "form.json", "app"]
    return subprocess.run(command, input=SECRET + b"\nyes\n", capture_output=True)


def remove_entry(*wrapper):
    command = [*wrapper, PROGRAM, "remove", "jobs.json", "app", "jobs.1"]
    return subprocess.run(command, capture_output=True)


def files_containing(text):
    return [path for path in Path("app").rglob("*") if path.is_file() and text in path.read_bytes()]


def check_what_is_left(draft_status):
    """Returns which of the two allowed states the kill left."""
    assert not files_containing(SECRET)
    earlier = run("verify", "app/submitted") if Path("app/submitted").exists() else None
    if earlier is None:
        assert run("status", "form.json", "app") == draft_status

    again = submit()
    assert again.returncode == 0, again.stderr
    assert earlier in (None, again.stdout)
    assert sorted(os.listdir("app")) == [".pickup", "submitted"]
    assert not files_containing(b"LEASE") and len(files_containing(b"DEED")) == 1
    return "draft" if earlier is None else "submitted"


def check_what_a_removal_left(outcomes_by_status):
    outcome = outcomes_by_status[run("status", "jobs.json", "app")]
    run("fill", "jobs.json", "app", typed=b"no\n")
    assert len(files_containing(b"LEASE")) == len(files_containing(b"Acme")) == (outcome == "kept")
    assert len(files_containing(b"DEED")) == 1
    return outcome


def kill_at_each_call(ready, command, check):
    """Runs the command on copies of the folder `ready`, and counts what `check` says of each."""
    outcomes = collections.Counter()
    for call in CALLS:
        for turn in itertools.count(1):
            shutil.copytree(ready, "app")
            # The ? lets strace ignore a call that this kernel doesn't have.
            inject = f"inject=?{call}:signal=KILL:when={turn}"
            result = command("strace", "-f", "-o", "trace", "-e", inject)
            if result.returncode == 0:
                remove_app()
                break
            assert result.returncode == -9, result.stderr
            outcomes[check()] += 1
            remove_app()

    print(dict(outcomes))
    return outcomes


def remove_app():
    subprocess.run(["chmod", "-R", "u+w", "app"], check=True)
    shutil.rmtree("app")


scratch = tempfile.TemporaryDirectory()
os.chdir(scratch.name)
os.environ["PICKUP_KEY"] = "0123456789abcdef"
Path("form.json").write_text(json.dumps(FORM))
Path("lease.pdf").write_text("LEASE")
Path("deed.pdf").write_text("DEED")
run("fill", "form.json", "ready", typed=b"yes\nlease.pdf\n")
run("change", "form.json", "ready", "rents", typed=b"no\ndeed.pdf\n")
draft_status = run("status", "form.json", "ready")
outcomes = kill_at_each_call("ready", submit, lambda: check_what_is_left(draft_status))
assert outcomes["draft"] > 0 and outcomes["submitted"] > 0

Path("jobs.json").write_text(json.dumps(JOBS))
run("fill", "jobs.json", "both", typed=b"yes\nAcme\nlease.pdf\nyes\nBolt\ndeed.pdf\n")
outcomes_by_status = {
    run("status", "jobs.json", "both"): "kept",
    b"Form\n  jobs.1: yes\n  jobs.1.employer: Bolt\n  jobs.1.slip: deed.pdf (4 bytes)\n"
    b"  jobs.2: (needed)\n": "removed",
}
outcomes = kill_at_each_call("both", remove_entry, lambda: check_what_a_removal_left(outcomes_by_status))
assert outcomes["kept"] > 0 and outcomes["removed"] > 0
