#!/usr/bin/env python3
"""Has the built resolver keep, show, renew and drop the largest names, on real sockets and a disk.

PROGRAM is the resolver, PORT and the two ports after it are free, and NAMES is how many names to
cache. If they fill the cache, it adds one more to see which is evicted.
"""
import os
import pathlib
import subprocess
import time

from office import CACHE_SIZE, COMMAND, NAMES, PORT, TTL
from office import answer_for, ask_all, largest_names, new_client, start, start_directory

KEPT = 500
ADMIN_PORT = PORT + 2
ADMIN = ("--admin", f"127.0.0.1:{ADMIN_PORT}")


def command_all(verb, names, at_once=50):
    """Returns the replies in the names' order, each without its id and name."""
    replies = {}
    with new_client(ADMIN_PORT) as admin:
        for first in range(0, len(names), at_once):
            batch = range(first, min(first + at_once, len(names)))
            for index in batch:
                admin.send(f"{verb} {index} {names[index]}\n".encode())
            for _ in batch:
                kind, index, name, *rest = admin.recv(2048).decode().split()
                assert name == names[int(index)]
                replies[int(index)] = " ".join([kind, *rest])
    return [replies[index] for index in range(len(names))]


def status():
    with new_client(ADMIN_PORT) as admin:
        admin.send(b"status 1\n")
        _, _, state, *words = admin.recv(2048).decode().split()
    return {"state": state, **dict(zip(words[::2], map(int, words[1::2])))}


def wait_for(key, value):
    deadline = time.monotonic() + 30
    while status()[key] != value:
        assert time.monotonic() < deadline, f"{key} never became {value}"
        time.sleep(0.1)


def keeping(names):
    pathlib.Path("kept.txt").write_text("".join(f"{name.upper()}\r\n" for name in names))
    return "--keep", "kept.txt"


def is_held(name, reply):
    return reply.startswith(("held fresh ", "held stale ")) and reply.endswith(answer_for(name))


def main():
    link_is_up = start_directory()
    names = largest_names()
    kept, others = names[:KEPT], names[KEPT:]

    assert subprocess.run([*COMMAND, *keeping(names[: KEPT + 1])]).returncode == 2
    assert not os.path.exists("data")
    assert subprocess.run([*COMMAND, "--admin", f"127.0.0.1:{PORT}"]).returncode == 1

    resolver = start(*ADMIN, *keeping(kept))
    try:
        wait_for("missing", 0)
        assert ask_all(others) == {"fresh": len(others)}
        assert command_all("renew", names) == [f"renewed {answer_for(name)}" for name in names]
        assert all(map(is_held, names, command_all("show", names)))
        counts = status()
        assert (counts["fresh"] + counts["stale"], counts["kept"]) == (NAMES, KEPT)

        if NAMES == CACHE_SIZE:
            # After a restart in an outage, the names that are now kept are the longest unused.
            kept = others[:KEPT]
            link_is_up.clear()
            resolver.terminate()
            assert resolver.wait(20) == 0
            resolver = start(*ADMIN, *keeping(kept))
            wait_for("state", "down")
            time.sleep(7)  # Their refreshes are given up.
            link_is_up.set()
            assert ask_all(["added"]) == {"fresh": 1}
            assert all(map(is_held, kept, command_all("show", kept)))
            assert command_all("show", others[KEPT:]).count("held nothing") == 1
            assert command_all("drop", ["added"]) == ["dropped"]

        link_is_up.clear()
        assert command_all("renew", names[:1] * 50) == ["unrenewed"] * 50
        assert is_held(names[0], *command_all("show", names[:1]))
        assert command_all("drop", names[1:]) == ["dropped"] * (NAMES - 1)
        resolver.kill()
        resolver.wait()
        resolver = start(*ADMIN, *keeping(kept))
        assert command_all("show", names[1:]) == ["held nothing"] * (NAMES - 1)
        time.sleep(TTL)  # The one that's left may still be fresh.
        assert ask_all(names[:1]) == {"stale": 1}
        wait_for("state", "down")
    finally:
        resolver.kill()
        resolver.wait()


main()
