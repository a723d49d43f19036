#!/usr/bin/env python3
"""Floods the built resolver with unknown names, and expects the office's own to outlast them.

That takes a few minutes. Run it in an empty folder, with PROGRAM and PORT set.
"""
import pathlib
import sys
import time

sys.path.append(str(pathlib.Path(__file__).parent.parent / "test"))
from office import CACHE_SIZE, TTL, ask_all, start, start_directory


def main():
    link_is_up = start_directory()
    office = [f"office{number}" for number in range(1, 201)]
    junk = [f"junk{number}" for number in range(1, CACHE_SIZE + 1)]

    resolver = start()
    try:
        assert ask_all(office) == {"fresh": 200}
        assert ask_all(junk) == {"fresh": CACHE_SIZE}
        link_is_up.clear()
        time.sleep(TTL)
        for is_restarted in False, True:
            if is_restarted:
                resolver.kill()
                resolver.wait()
                resolver = start()
            assert ask_all(office) == {"stale": 200}
            assert ask_all(junk[:200]) == {"unavailable": 200}
            assert ask_all(junk[200:]) == {"stale": CACHE_SIZE - 200}
    finally:
        resolver.kill()
        resolver.wait()


main()
