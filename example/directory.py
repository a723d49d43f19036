#!/usr/bin/env python3
"""A stand-in for the upstream directory, for README.md's example. Its one argument is its port.

It only knows printer.office, and its answers are good for 5 seconds.
"""
import socket
import sys

directory = socket.socket(socket.AF_INET, socket.SOCK_DGRAM)
directory.bind(("127.0.0.1", int(sys.argv[1])))
while True:
    datagram, sender = directory.recvfrom(1024)
    _, query_id, name = datagram.decode().split()
    answer = "is 10.0.0.7" if name == "printer.office" else "unknown"
    directory.sendto(f"fresh {query_id} {name} 5 {answer}\n".encode(), sender)
