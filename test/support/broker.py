"""Starts the built broker and talks to it. The test runner sets PROGRAM and PORT."""
import contextlib
import json
import os
import re
import resource
import socket
import ssl
import subprocess

ADDRESS = ("127.0.0.1", int(os.environ["PORT"]))


def configure(columns, regions, teams):
    """Writes the broker's files, with a desk for each region and a checker called esi."""
    with open("election.json", "w") as file:
        json.dump({"columns": columns, "regions": regions}, file)
    with open("tokens", "w") as file:
        for role, names in enumerate([teams, regions, ["esi"]], 1):
            file.writelines(f"{name} {role} test-token-for-{name}\n" for name in names)
    os.chmod("tokens", 0o600)


def configure_tls():
    """Writes a certificate and its key. Returns the broker's flags, and a client's context."""
    subprocess.run(
        "openssl req -x509 -newkey rsa:2048 -nodes -days 2 -keyout key.pem -out certificate.pem"
        " -subj /CN=localhost -addext subjectAltName=DNS:localhost".split(),
        check=True, capture_output=True,
    )
    flags = ["--certificate", "certificate.pem", "--key", "key.pem"]
    return flags, ssl.create_default_context(cafile="certificate.pem")


@contextlib.contextmanager
def running(data, *flags, open_files=None, stderr=None):
    """Runs the broker on a data folder, and kills it afterward."""
    command = [os.environ["PROGRAM"], "--listen", "%s:%d" % ADDRESS, "--data", data,
               "--election", "election.json", "--tokens", "tokens", *flags]
    limit = open_files and (lambda: resource.setrlimit(resource.RLIMIT_NOFILE, (open_files,) * 2))
    with subprocess.Popen(command, stdout=subprocess.PIPE, stderr=stderr, preexec_fn=limit) as process:
        try:
            assert process.stdout.readline().startswith(b"listening"), "the broker didn't start"
            yield process
        finally:
            process.kill()


def journal_size(data):
    """Returns where the contents of the store's journal end. After them may come a short line that
    the next change overwrites, and then zeros."""
    with open(max(f"{data}/state.0", f"{data}/state.1", key=os.path.getsize), "rb") as file:
        return len(re.sub(rb"\n\d+ =\d+\n\Z", b"", file.read().rstrip(b"\0")))


def leave_room(process, data, room):
    """Limits the size of the broker's files, so that its journal can grow by that many bytes."""
    resource.prlimit(process.pid, resource.RLIMIT_FSIZE, (journal_size(data) + room, resource.RLIM_INFINITY))


def outcome(name, request):
    """Returns the reply's second word, such as `recorded` or `try_again`."""
    return Client(name).ask(request, expected="").split()[1]


class Client:
    def __init__(self, name, tls=None, expected="OK"):
        self.socket = socket.create_connection(ADDRESS, timeout=120)
        if tls:
            self.socket = tls.wrap_socket(self.socket, server_hostname="localhost")
        self.lines = self.socket.makefile()
        self.greeting = self.ask(f"AUTH test-token-for-{name}", expected)

    def read(self):
        return self.lines.readline().rstrip("\n")

    def ask(self, request, expected="OK"):
        self.socket.sendall(f"{request}\n".encode())
        reply = self.read()
        assert reply.startswith(expected), f"{request} gave {reply}"
        return reply


def long_name(word, size=64):
    """Fills a word out to that size, which by default is the most that a name may have."""
    return word.ljust(size, "x")


def figures(columns, parts):
    labeled = " ".join(f"{column}={part}" for column, part in zip(columns, parts))
    return f"{labeled} total={sum(parts)}"
