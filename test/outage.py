#!/usr/bin/env python3
"""Takes the built resolver through an outage, on real sockets and a real disk.

It fills the cache with names and values of the largest size, cuts the upstream off, floods the
resolver, kills it, and expects every answer back. PROGRAM is the resolver, PORT and the port after
it are free, and NAMES is how many names to use. If they fill the cache, it adds more to evict
some.
"""
import subprocess
import time

from office import CACHE_SIZE, COMMAND, NAMES, TTL
from office import ask_all, largest_names, new_client, start, start_directory


def flood(names):
    with new_client() as client:
        for index, name in enumerate(names):
            client.send(f"ask {index} {name}\n".encode())
    time.sleep(1)  # The resolver's socket drops datagrams until it has been drained.


def overfill(names, link_is_up, count=50):
    """Adds names to a full cache. Returns the names that it should now have, and those evicted."""
    # With the link down, using the oldest names leaves no trace in the log.
    link_is_up.clear()
    assert ask_all(names[:count]) == {"stale": count}
    time.sleep(7)  # Their refreshes are given up.
    link_is_up.set()
    added = [f"added-{index}" for index in range(count)]
    assert ask_all(added) == {"fresh": count}
    return names[:count] + names[2 * count :] + added, names[count : 2 * count]


def main():
    link_is_up = start_directory()
    names = largest_names()

    resolver = start()
    try:
        assert ask_all(names) == {"fresh": NAMES}
        assert subprocess.run(COMMAND, capture_output=True).returncode == 3, "the data is in use"
        evicted = []
        if NAMES == CACHE_SIZE:
            names, evicted = overfill(names, link_is_up)

        link_is_up.clear()
        time.sleep(TTL)
        flood(f"junk-{index % 5000}" for index in range(50_000))
        assert ask_all(names) == {"stale": NAMES}

        for stop, exit_code in (subprocess.Popen.kill, -9), (subprocess.Popen.terminate, 0):
            stop(resolver)
            assert resolver.wait(20) == exit_code
            resolver = start()
            assert ask_all(names) == {"stale": NAMES}
            assert ask_all(evicted)["unavailable"] == len(evicted)

        link_is_up.set()
        deadline = time.monotonic() + 30
        while ask_all(names[:1]) != {"fresh": 1}:
            assert time.monotonic() < deadline, "the upstream's return wasn't noticed"
            time.sleep(0.1)
    finally:
        resolver.kill()
        resolver.wait()


main()
