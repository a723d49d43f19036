#!/usr/bin/env python3
"""Takes the built resolver through an outage, on real sockets and a real disk.

It fills the cache with names and values of the largest size, cuts the upstream off, floods the
resolver, kills it, and expects every answer back. PROGRAM is the resolver, PORT and the port after
it are free, and NAMES is how many names to use. If they fill the cache, it adds more to evict
some.
"""
import collections
import os
import socket
import subprocess
import threading
import time

PORT = int(os.environ["PORT"])
NAMES = int(os.environ.get("NAMES", 2000))
CACHE_SIZE = 100_000
TTL = 2
COMMAND = [
    os.environ["PROGRAM"],
    *("--listen", f"127.0.0.1:{PORT}", "--upstream", f"127.0.0.1:{PORT + 1}"),
    *("--data", "data", "--rate", "1000"),
]


def answer_for(name):
    return "unknown" if name.startswith("junk") else f"is {(name * 512)[:512]}"


def run_directory(upstream, link_is_up):
    while True:
        datagram, sender = upstream.recvfrom(2048)
        _, query_id, name = datagram.decode().split()
        if link_is_up.is_set():
            upstream.sendto(f"fresh {query_id} {name} {TTL} {answer_for(name)}\n".encode(), sender)


def new_client():
    client = socket.socket(socket.AF_INET, socket.SOCK_DGRAM)
    client.connect(("127.0.0.1", PORT))
    client.settimeout(20)
    return client


def ask_all(names, at_once=50):
    """Counts the kinds of reply, and checks that each answer is the right one."""
    kinds = collections.Counter()
    with new_client() as client:
        for first in range(0, len(names), at_once):
            batch = range(first, min(first + at_once, len(names)))
            for index in batch:
                client.send(f"ask {index} {names[index]}\n".encode())
            for _ in batch:
                reply = client.recv(2048).decode()
                kind, index, name, *_ = reply.split()
                assert name == names[int(index)]
                assert kind == "unavailable" or reply.endswith(f" {answer_for(name)}\n")
                kinds[kind] += 1
    return kinds


def flood(names):
    with new_client() as client:
        for index, name in enumerate(names):
            client.send(f"ask {index} {name}\n".encode())
    time.sleep(1)  # The resolver's socket drops datagrams until it has been drained.


def overfill(names, link_is_up, count=50):
    """Adds names to a full cache. Returns the names that it should now have, and those evicted."""
    # With the link down, using the oldest names leaves no trace in the log.
    link_is_up.clear()
    assert ask_all(names[:count]) == {"stale": count}
    time.sleep(7)  # Their refreshes are given up.
    link_is_up.set()
    added = [f"added-{index}" for index in range(count)]
    assert ask_all(added) == {"fresh": count}
    return names[:count] + names[2 * count :] + added, names[count : 2 * count]


def start(*options, stderr=None):
    command = [*COMMAND, *options]
    resolver = subprocess.Popen(command, stdout=subprocess.PIPE, stderr=stderr, text=True)
    assert resolver.stdout.readline().startswith("listening on")
    return resolver


def start_directory():
    """Returns the event that says whether the link to it is up."""
    upstream = socket.socket(socket.AF_INET, socket.SOCK_DGRAM)
    upstream.bind(("127.0.0.1", PORT + 1))
    link_is_up = threading.Event()
    link_is_up.set()
    threading.Thread(target=run_directory, args=(upstream, link_is_up), daemon=True).start()
    return link_is_up


def main():
    link_is_up = start_directory()
    names = [f"{index}.".ljust(253, "n") for index in range(NAMES)]

    resolver = start()
    try:
        assert ask_all(names) == {"fresh": NAMES}
        assert subprocess.run(COMMAND, capture_output=True).returncode == 3, "the data is in use"
        evicted = []
        if NAMES == CACHE_SIZE:
            names, evicted = overfill(names, link_is_up)

        link_is_up.clear()
        time.sleep(TTL)
        flood(f"junk-{index % 5000}" for index in range(50_000))
        assert ask_all(names) == {"stale": NAMES}

        for stop, exit_code in (subprocess.Popen.kill, -9), (subprocess.Popen.terminate, 0):
            stop(resolver)
            assert resolver.wait(20) == exit_code
            resolver = start()
            assert ask_all(names) == {"stale": NAMES}
            assert ask_all(evicted)["unavailable"] == len(evicted)

        link_is_up.set()
        deadline = time.monotonic() + 30
        while ask_all(names[:1]) != {"fresh": 1}:
            assert time.monotonic() < deadline, "the upstream's return wasn't noticed"
            time.sleep(0.1)
    finally:
        resolver.kill()
        resolver.wait()


if __name__ == "__main__":
    main()
