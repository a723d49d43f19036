#!/usr/bin/env python3
"""Runs the example in README.md, and expects the replies that it shows.

It uses PROGRAM in place of the example's build, and PORT and the next in place of its two ports.
"""
import os
import pathlib
import re
import signal
import subprocess

from office import PORT

PROJECT = pathlib.Path(__file__).resolve().parent.parent


def without_seconds(replies):
    """A fresh answer has less time left on a slow machine."""
    return [re.sub(r" [0-4] is ", " is ", reply) for reply in replies]


def kill_leftovers(group):
    """Returns whether there were any."""
    try:
        os.killpg(group, signal.SIGKILL)
    except ProcessLookupError:
        return False
    return True


def main():
    readme = (PROJECT / "README.md").read_text()
    commands, shown = re.findall(r"^```\w+\n(.*?)^```", readme, re.DOTALL | re.MULTILINE)[:2]
    assert commands.startswith("stet build\n")
    commands = commands.removeprefix("stet build\n").replace("tmp/main", '"$PROGRAM"')
    commands = re.sub(r"\b530([01])\b", lambda port: str(PORT + int(port[1])), commands)

    os.symlink(PROJECT / "example", "example")
    with open("output.txt", "w") as output:
        shell = subprocess.Popen(["bash", "-c", commands], stdout=output, start_new_session=True)
    try:
        assert shell.wait(120) == 0
    finally:
        had_leftovers = kill_leftovers(shell.pid)
    assert not had_leftovers

    lines = pathlib.Path("output.txt").read_text().splitlines()
    replies = [line for line in lines if not line.startswith("listening on")]
    assert without_seconds(replies) == without_seconds(shown.splitlines()), replies
    assert [reply.split()[0] for reply in replies] == ["fresh", "stale", "stale"]


main()
