#!/usr/bin/env python3
"""A client whose input ends, as when it's piped into `nc -N`, still gets all that it asked for,
however it ends its input and however late it reads."""
import contextlib
import itertools
import socket
import ssl
import time
from support.broker import ADDRESS, Client, configure, configure_tls, long_name, running

STATIONS = 1_000
COLUMNS = [long_name(f"party-{n}") for n in range(32)]  # A feed won't fit in a socket's buffers.
PLAIN, TLS_CLOSED, TLS_CUT = ENDINGS = ["plain", "tls-with-closing-message", "tls-without-it"]


def piped(ending, name, requests, pause=0):
    """Sends the requests and then the end of input, and returns every line that comes back."""
    sent = f"AUTH test-token-for-{name}\n{requests}".encode()
    with socket.socket() as connection:
        connection.setsockopt(socket.SOL_SOCKET, socket.SO_RCVBUF, 1 << 16)
        connection.settimeout(120)
        connection.connect(ADDRESS)
        if ending != PLAIN:
            incoming, outgoing = ssl.MemoryBIO(), ssl.MemoryBIO()
            session = tls.wrap_bio(incoming, outgoing, server_hostname="localhost")
            while not session.version():
                try:
                    session.do_handshake()
                except ssl.SSLWantReadError:
                    connection.sendall(outgoing.read())
                    incoming.write(connection.recv(1 << 16))

            session.write(sent)
            if ending == TLS_CLOSED:
                with contextlib.suppress(ssl.SSLWantReadError):
                    session.unwrap()
            sent = outgoing.read()

        connection.sendall(sent)
        connection.shutdown(socket.SHUT_WR)
        time.sleep(pause)
        received = connection.makefile("rb").read()

    if ending != PLAIN:
        incoming.write(received)
        received = bytearray()
        with contextlib.suppress(ssl.SSLZeroReturnError):  # The broker sends its closing message.
            while part := session.read(1 << 16):
                received += part

    greeting, *lines = received.decode().splitlines()
    assert greeting.startswith("OK ")
    return lines


def report_all(ending, team, count):
    tally = " ".join(f"{column}={count}" for column in COLUMNS) + f" total={count * len(COLUMNS)}"
    reports = "".join(f"REPORT v{n} o{team} {team} p{team} {tally}\n" for n in range(STATIONS))

    # A line that was cut off isn't run, since its last number may be short of a digit.
    replies = piped(ending, team, f"{reports}RETRACT v0 1")
    assert len(replies) == STATIONS and all(reply.startswith("OK recorded") for reply in replies)


def check(ending):
    for team, count in [("a", 7), ("b", 7), ("c", 8)]:
        report_all(ending, team, count)

    for pause in [0, 1]:
        lines = piped(ending, "volta", "LIST volta waiting\n" * 20, pause)
        assert len(lines) == 20 * 501 and lines.count("OK region=volta check=waiting lines=500 more=yes") == 20

    for name, latest in [("volta", 2 * STATIONS), ("esi", STATIONS)]:
        listener = Client(name, None if ending == PLAIN else tls)
        listener.ask("FOLLOW 0", f"OK following latest={latest}")
        feed = [listener.read() for _ in range(latest)]
        assert piped(ending, name, "FOLLOW 0\n", pause=1)[1:] == feed

        for behind, rest in itertools.product([0, 1, 32, 33, 65, latest], ["", "TOTAL volta\n", "TOT"]):
            lines = piped(ending, name, f"FOLLOW {latest - behind}\n{rest}")
            notices = [line for line in lines if not line.startswith("OK ")]
            assert notices == feed[latest - behind:], f"{name} got {len(notices)} of {behind} notices"
            assert len(lines) - len(notices) == 1 + rest.count("\n")


def check_cut_over_tls_socket():
    """A desk on an ordinary TLS socket shuts down its side of the TCP connection in mid-line."""
    for team in ["a", "b"]:
        client = Client(team, tls)
        client.socket.sendall("".join(f"REPORT v{n} {team} {team} {team} red=7 total=7\n" for n in range(2_000)).encode())
        assert all(client.read().startswith("OK recorded") for _ in range(2_000))

    desk = Client("volta", tls)
    desk.socket.sendall(b"FOLLOW 0\nTOT")
    socket.socket.shutdown(desk.socket, socket.SHUT_WR)
    assert desk.read() == "OK following latest=2000"
    numbers = [line.split()[0] for line in desk.lines]
    assert numbers == [str(n) for n in range(1, 2_001)], f"the desk got {len(numbers)} notices"


configure(COLUMNS, {"volta": [f"v{n}" for n in range(STATIONS)]}, ["a", "b", "c"])
flags, tls = configure_tls()

for ending in ENDINGS:
    print(ending, flush=True)
    with running(ending, *([] if ending == PLAIN else flags)):
        check(ending)

configure(["red"], {"volta": [f"v{n}" for n in range(2_000)]}, ["a", "b"])
with running("many-short-notices", *flags):
    check_cut_over_tls_socket()
