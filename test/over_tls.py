#!/usr/bin/env python3
"""With a certificate, the broker works over TLS and answers nothing in plain text."""
import contextlib
import socket
from support.broker import ADDRESS, Client, configure, configure_tls, running

flags, tls = configure_tls()
configure(["red"], {"volta": [f"v{n}" for n in range(1, 2_001)]}, ["a", "b"])

with running("data", *flags):
    desk = Client("volta", tls)
    desk.ask("FOLLOW 0")
    Client("a", tls).ask("REPORT v1 ama a p1 red=7 total=7")
    Client("b", tls).ask("REPORT v1 kofi b p2 red=7 total=7")
    assert desk.read().startswith("1 CONFIRMED station=v1 : red=7 total=7 ")

    plain = socket.create_connection(ADDRESS, timeout=30)
    plain.sendall(b"AUTH test-token-for-a\n")
    with contextlib.suppress(ConnectionResetError):
        assert b"OK" not in plain.recv(100)

    for team in ["a", "b"]:
        client = Client(team, tls)
        client.socket.sendall("".join(f"REPORT v{n} {team} {team} {team} red=7 total=7\n" for n in range(2, 2_001)).encode())
        assert all(client.read().startswith("OK recorded") for _ in range(1_999))

    # This desk shuts down its side of the TCP connection without TLS's closing message.
    desk = Client("volta", tls)
    desk.socket.sendall(b"FOLLOW 0\nTOT")
    socket.socket.shutdown(desk.socket, socket.SHUT_WR)
    assert desk.read() == "OK following latest=2000"
    numbers = [line.split()[0] for line in desk.lines]
    assert numbers == [str(n) for n in range(1, 2_001)], f"the desk got {len(numbers)} notices"
