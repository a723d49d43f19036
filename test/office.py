"""The office around the built resolver, for the scripts here and in slow/. It isn't a test itself.

PROGRAM is the resolver, which listens on PORT. The directory has the port after that.
"""
import collections
import os
import socket
import subprocess
import threading

PORT = int(os.environ["PORT"])
NAMES = int(os.environ.get("NAMES", 2000))
CACHE_SIZE = 100_000
TTL = 2
COMMAND = [
    os.environ["PROGRAM"],
    *("--listen", f"127.0.0.1:{PORT}", "--upstream", f"127.0.0.1:{PORT + 1}"),
    *("--data", "data", "--rate", "1000"),
]


def largest_names():
    return [f"{index}.".ljust(253, "n") for index in range(NAMES)]


def answer_for(name):
    return "unknown" if name.startswith("junk") else f"is {(name * 512)[:512]}"


def run_directory(upstream, link_is_up):
    while True:
        datagram, sender = upstream.recvfrom(2048)
        _, query_id, name = datagram.decode().split()
        if link_is_up.is_set():
            upstream.sendto(f"fresh {query_id} {name} {TTL} {answer_for(name)}\n".encode(), sender)


def start_directory():
    """Returns the event that says whether the link to it is up."""
    upstream = socket.socket(socket.AF_INET, socket.SOCK_DGRAM)
    upstream.bind(("127.0.0.1", PORT + 1))
    link_is_up = threading.Event()
    link_is_up.set()
    threading.Thread(target=run_directory, args=(upstream, link_is_up), daemon=True).start()
    return link_is_up


def new_client(port=PORT):
    client = socket.socket(socket.AF_INET, socket.SOCK_DGRAM)
    client.connect(("127.0.0.1", port))
    client.settimeout(20)
    return client


def ask_all(names, at_once=50):
    """Counts the kinds of reply, and checks that each answer is the right one."""
    kinds = collections.Counter()
    with new_client() as client:
        for first in range(0, len(names), at_once):
            batch = range(first, min(first + at_once, len(names)))
            for index in batch:
                client.send(f"ask {index} {names[index]}\n".encode())
            for _ in batch:
                reply = client.recv(2048).decode()
                kind, index, name, *_ = reply.split()
                assert name == names[int(index)]
                assert kind == "unavailable" or reply.endswith(f" {answer_for(name)}\n")
                kinds[kind] += 1
    return kinds


def start(*options, stderr=None):
    command = [*COMMAND, *options]
    resolver = subprocess.Popen(command, stdout=subprocess.PIPE, stderr=stderr, text=True)
    assert resolver.stdout.readline().startswith("listening on")
    return resolver
