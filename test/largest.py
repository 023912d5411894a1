#!/usr/bin/env python3
"""Sends the largest frames, including the costliest that we know, and many telescopes at once."""
import concurrent.futures
import random
import socket
import time

from helpers.controller import Controller, Setup, add_star, pack, server

SIDE = 2048
LARGEST = Setup(SIDE, SIDE, limit=20)

rng = random.Random(1)


def tiled(period, pixel):
    rows = [pack([pixel(x % period, y) for x in range(SIDE)]) for y in range(period)]
    return b"".join(rows[y % period] for y in range(SIDE))


def scattered(side, count):
    light = [1001] * (side * side)
    for _ in range(count):
        add_star(light, side, rng.uniform(0, side), rng.uniform(0, side), rng.uniform(300, 9000))
    return pack(light)


def moved_down(frame, side, rows):
    return frame[-2 * side * rows :] + frame[: -2 * side * rows]


def check(controller, name, frame, expected):
    start = time.monotonic()
    answer = controller.ask(frame)
    print(f"{name}: {answer[2]} in {time.monotonic() - start:.3f} s")
    assert answer == expected, (name, answer)


def first_notes(frames):
    """Sends each frame from a telescope of its own, all at once."""

    def first_note(frame):
        return Controller(LARGEST).ask(frame)[2]

    with concurrent.futures.ThreadPoolExecutor(len(frames)) as pool:
        return list(pool.map(first_note, frames))


crowd = scattered(SIDE, 3000)
static = rng.randbytes(2 * SIDE * SIDE)
spots = tiled(5, lambda x, y: 9001 if x < 3 and y < 3 else 1000)  # 167,000 stars
blocks = tiled(20, lambda x, y: 9001 if x % 4 < 3 and y % 5 < 3 else 1000)  # 210,000 stars
mesh = tiled(16, lambda x, y: 9001 if x < 4 or y < 5 else 1000)  # one patch of 2 million pixels

# Dark bands pull the measured sky down, so these spots stand on a glow that joins them.
pimples = tiled(96, lambda x, y: 0 if y < 17 else 60000 if x % 4 < 2 and y % 4 < 3 else 9000)

with server():
    controller = Controller(LARGEST)
    check(controller, "static", static, (0, 0, "too-few-stars"))
    check(controller, "spots", spots, (0, 0, "too-few-stars"))
    check(controller, "pimples", pimples, (0, 0, "too-few-stars"))
    check(controller, "crowd", crowd, (0, 0, "locked"))
    check(controller, "crowd", crowd, (0, 0, "guiding"))
    check(controller, "spots", spots, (0, 0, "lost"))
    check(controller, "mesh", mesh, (0, 0, "clouded"))
    check(controller, "moved crowd", moved_down(crowd, SIDE, 90), (0, -20, "limited"))
    assert controller.say("DITHER 0,-20") == "DITHERING"
    check(controller, "dithered crowd", crowd, (0, -20, "limited"))
    assert controller.say("CALIBRATE") == "CALIBRATING"
    check(controller, "crowd", crowd, (0, 0, "calibrating"))
    check(controller, "spots", spots, (0, 0, "lost"))
    check(controller, "crowd", crowd, (2, 0, "calibrating"))

    # There are more of these than there are threads to measure them, and none may go unanswered.
    controllers = [Controller(LARGEST) for _ in range(24)]
    for each in controllers:
        each.send(crowd)
    for each in controllers:
        assert each.receive() == (0, 0, "locked")

    small = scattered(256, 20)
    controllers = [Controller(Setup(256, 256, limit=20)) for _ in range(100)]
    for each in controllers:
        each.send(small)
        each.send(moved_down(small, 256, 9))
        each.socket.shutdown(socket.SHUT_WR)  # Its frames are still owed their answers.
    for each in controllers:
        assert [each.receive(), each.receive()] == [(0, 0, "locked"), (0, -20, "limited")]

# In a small container, there isn't the memory to measure them all at once.
with server(STET_MEMORY="128M"):
    notes = first_notes([crowd, static, spots, mesh, pimples] + [blocks] * 12)
    assert notes == ["locked"] + ["too-few-stars"] * 16
