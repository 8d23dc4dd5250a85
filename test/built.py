"""Starts the built server and signs people in, for the scripts in this folder."""
import os
import socket
import subprocess
import time

PORT = int(os.environ["PORT"])
HOUR = 3600


def stamp(seconds):
    """Writes a time, given in seconds since 1970, as the protocol does."""
    return time.strftime("%Y-%m-%dT%H:%M:%SZ", time.gmtime(seconds))


def token(person):
    return f"0123456789abcdef-{person}"


class Server:
    """Runs the server for the length of a `with`, and then kills it if it hasn't stopped."""

    def __init__(self, staff, coordinators, folder="data", port=PORT):
        self.port = port
        self.settings = {
            "TOKENS": ",".join(f"{person}:{token(person)}" for person in staff),
            "COORDINATORS": ",".join(coordinators),
            "DATA": folder,
        }

    def __enter__(self):
        self.process = subprocess.Popen(
            [os.environ["PROGRAM"], "--listen", f"127.0.0.1:{self.port}"],
            env={**os.environ, **self.settings},
            stdout=subprocess.PIPE,
        )
        self.has_listened = self.process.stdout.readline().startswith(b"listening")
        return self

    def __exit__(self, *_):
        self.process.kill()
        self.process.wait()

    def stop(self):
        """Sends SIGTERM, and returns the exit code."""
        self.process.terminate()
        return self.process.wait(30)

    def sign_in(self, person):
        """Returns a new socket on which the person has signed in."""
        assert self.has_listened, "the server didn't start"
        connection = socket.create_connection(("127.0.0.1", self.port), timeout=120)
        connection.sendall(f"LOGIN {token(person)}\n".encode())
        with connection.makefile("r") as replies:
            assert replies.readline() == f"OK {person}\n"
        return connection


class Client:
    """A connection that waits for each reply."""

    def __init__(self, server, person):
        self.socket = server.sign_in(person)
        self.input = self.socket.makefile("r")

    def line(self):
        return self.input.readline().rstrip("\n")

    def ask(self, request):
        """Returns the first line of the reply."""
        self.socket.sendall(request.encode() + b"\n")
        return self.line()

    def listing(self, request):
        return self.head_and_listing(request)[1]

    def head_and_listing(self, request):
        """Returns the words of the reply's first line, and the lines that follow it."""
        began = time.monotonic()
        head = self.ask(request).split()
        assert head[:1] == ["OK"], (request, head)
        lines = [self.line() for _ in range(int(head[1]))]
        seconds = time.monotonic() - began
        print(f"{request.split()[0]}: {len(lines)} lines in {seconds:.2f} s")
        assert seconds < 3, "other clients wait while a listing is built"
        return head, lines
