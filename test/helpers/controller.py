"""The built server, a controller for it, and frames of any size to send."""
import contextlib
import dataclasses
import math
import os
import socket
import struct
import subprocess

PORT = int(os.environ["PORT"])


@contextlib.contextmanager
def server(**settings):
    command = [os.environ["PROGRAM"], "--listen", f"127.0.0.1:{PORT}"]
    with subprocess.Popen(command, stdout=subprocess.PIPE, env=os.environ | settings) as process:
        try:
            assert process.stdout.readline().startswith(b"listening")
            yield
            process.terminate()
            assert process.wait(10) == 0
        finally:
            process.kill()


@dataclasses.dataclass(frozen=True)
class Setup:
    """What a SETUP line says. A motor's step, like any place or movement, is a complex number."""

    width: int = 128
    height: int = 128
    ra: complex = 0.1
    dec: complex = 0.1j
    limit: int = 50

    def line(self):
        ra, dec = (f"{step.real:g},{step.imag:g}" for step in (self.ra, self.dec))
        size = f"{self.width}x{self.height}"
        return f"SETUP size={size} saturation=60000 ra={ra} dec={dec} limit={self.limit}"


class Controller:
    def __init__(self, setup=None):
        self.socket = socket.create_connection(("127.0.0.1", PORT), timeout=60)
        self.replies = self.socket.makefile()
        if setup:
            assert self.say(setup.line()).startswith("READY")
        self.sent = self.answered = 0

    def say(self, line):
        self.socket.sendall(f"{line}\n".encode())
        return self.replies.readline().strip()

    def send(self, frame):
        self.socket.sendall(f"FRAME {self.sent} {len(frame)}\n".encode() + frame)
        self.sent += 1

    def receive(self):
        """Returns the next steps and note. The line is kept in `answer`, its end in `fields`."""
        self.answer = self.replies.readline().removesuffix("\n")
        words = self.answer.split()
        assert words[:2] == ["NUDGE", str(self.answered)], words
        self.answered += 1
        self.fields = dict(word.split("=") for word in words[5:])
        return int(words[2]), int(words[3]), words[4]

    def ask(self, frame):
        self.send(frame)
        return self.receive()


def add_star(light, width, x, y, peak):
    """Adds a Moffat spot, whose wings are wider than a Gaussian's, as a real star's are."""
    for row in range(max(int(y) - 12, 0), min(int(y) + 13, len(light) // width)):
        for column in range(max(int(x) - 12, 0), min(int(x) + 13, width)):
            away = math.hypot(column - x, row - y) / 3
            light[row * width + column] += peak / (1 + away * away) ** 3


def pack(light):
    return struct.pack(f"<{len(light)}H", *(min(int(value), 65535) for value in light))
