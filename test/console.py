"""Starts the built server and talks to it, for the scripts in this folder."""
import os
import socket
import subprocess


class Server:
    """Runs on a data folder for the length of a `with` block, and is then killed."""

    def __init__(self, folder="data"):
        self.folder = folder

    def __enter__(self):
        self.start()
        return self

    def __exit__(self, *_):
        self.kill()

    def start(self):
        command = [os.environ["PROGRAM"], "--port", os.environ["PORT"], "--data", self.folder]
        self.process = subprocess.Popen(command, stdout=subprocess.PIPE)
        if not self.process.stdout.readline().startswith(b"listening"):
            self.kill()
            raise AssertionError("the server didn't start")

    def kill(self):
        self.process.kill()
        self.process.wait()


class Console:
    """One connection to the running server."""

    def __init__(self):
        connection = socket.create_connection(("127.0.0.1", int(os.environ["PORT"])), timeout=60)
        self.stream = connection.makefile("rw")
        self.greeting = self.read_reply()
        assert self.greeting.startswith("OK ready:")

    def read_reply(self):
        lines = [self.stream.readline()]
        while lines[-1].startswith("  "):
            lines.append(self.stream.readline())
        return "".join(lines)

    def send(self, request, expected=""):
        """Returns the reply, whose last line has to begin with `expected`."""
        print(request, file=self.stream, flush=True)
        reply = self.read_reply()
        assert reply.splitlines(keepends=True)[-1].startswith(expected), (request, reply)
        return reply
