#!/usr/bin/env python3
"""Stops the built resolver while a real disk refuses its writes, by way of its file size limit.

PROGRAM is the resolver, PORT and the port after it are free, and NAMES is how many names to cache,
each of the largest size.
"""
import resource
import subprocess
import time

from office import NAMES, TTL, ask_all, largest_names, start, start_directory


def limit_files(resolver, size):
    resource.prlimit(resolver.pid, resource.RLIMIT_FSIZE, (size, resource.RLIM_INFINITY))


def stop(resolver, failing_for=None):
    """Returns the exit code, whether it said `not saved`, and how many seconds the stop took."""
    began = time.monotonic()
    resolver.terminate()
    if failing_for is not None:
        time.sleep(failing_for)
        limit_files(resolver, resource.RLIM_INFINITY)
    _, errors = resolver.communicate(timeout=20)
    seconds = time.monotonic() - began
    print(f"it exited with {resolver.returncode} after {seconds:.2f} seconds")
    return resolver.returncode, "not saved" in errors, seconds


def main():
    link_is_up = start_directory()
    names = largest_names()

    # The limit would apply to standard error too, if that were a file.
    resolver = start(stderr=subprocess.PIPE)
    try:
        limit_files(resolver, 1)
        assert ask_all(names) == {"fresh": NAMES}
        link_is_up.clear()
        assert stop(resolver, failing_for=1)[:2] == (0, False)

        resolver = start(stderr=subprocess.PIPE)
        time.sleep(TTL)
        assert ask_all(names) == {"stale": NAMES}
        assert stop(resolver)[:2] == (0, False)

        resolver = start(stderr=subprocess.PIPE)
        limit_files(resolver, 1)
        exit_code, has_warned, seconds = stop(resolver)
        assert (exit_code, has_warned) == (1, True) and seconds >= 10

        resolver = start()
        assert ask_all(names) == {"stale": NAMES}
    finally:
        resolver.kill()
        resolver.wait()


main()
