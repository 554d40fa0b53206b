#!/usr/bin/env python3
"""With a certificate, the broker works over TLS and answers nothing in plain text."""
import contextlib
import socket
from support.broker import ADDRESS, Client, configure, configure_tls, running

flags, tls = configure_tls()
configure(["red"], {"volta": ["v1"]}, ["a", "b"])

with running("data", *flags):
    desk = Client("volta", tls)
    desk.ask("FOLLOW 0")
    Client("a", tls).ask("REPORT v1 ama a p1 red=7 total=7")
    Client("b", tls).ask("REPORT v1 kofi b p2 red=7 total=7")
    assert desk.read().startswith("1 CONFIRMED station=v1 : red=7 total=7 ")

    plain = socket.create_connection(ADDRESS, timeout=30)
    plain.sendall(b"AUTH test-token-for-a\n")
    with contextlib.suppress(ConnectionResetError):
        assert b"OK" not in plain.recv(100)
