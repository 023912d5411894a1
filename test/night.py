#!/usr/bin/env python3
"""Guides a simulated telescope through gear error, shimmer, moonlight, a cloud and a gust."""
import collections
import math
import random

from helpers.controller import Controller, Setup, add_star, pack, server

WIDTH, HEIGHT, LIMIT = 160, 120, 25
RA, DEC = 0.08 + 0.03j, 0.02 - 0.06j  # A place or a movement is a complex number.
SHIMMER = 0.3

rng = random.Random(1)
stars = [
    (complex(rng.uniform(0, WIDTH), rng.uniform(0, HEIGHT)), 200 * 1.4**i) for i in range(19)
]
hot_pixels = rng.sample(range(WIDTH * HEIGHT), 30)


def jitter(size):
    return complex(rng.gauss(0, size), rng.gauss(0, size))


def expose(shift, clearness):
    light = [500.0 + 2 * (i % WIDTH) for i in range(WIDTH * HEIGHT)]
    for home, peak in stars:
        place = home + shift + jitter(0.15)
        add_star(light, WIDTH, place.real, place.imag, peak * clearness * rng.uniform(0.9, 1.1))
    for i in hot_pixels:
        light[i] += 20000
    return pack([rng.gauss(value, math.sqrt(value)) for value in light])


with server():
    controller = Controller(Setup(WIDTH, HEIGHT, RA, DEC, LIMIT))
    assert controller.ask(expose(0, 0)) == (0, 0, "too-few-stars")
    assert controller.ask(expose(0, 1)) == (0, 0, "locked")

    error, errors, notes = 0, [], []
    for frame in range(400):
        error += 0.08 * math.sin(frame / 25) + 0.05j
        if frame == 170:
            error += 15 - 11j
        is_hidden = 150 <= frame < 190
        clearness = 0 if is_hidden else 0.3 if 140 <= frame < 200 else 1
        ra, dec, note = controller.ask(expose(error + jitter(SHIMMER), clearness))
        assert max(abs(ra), abs(dec)) <= LIMIT
        if is_hidden:
            assert (ra, dec, note) == (0, 0, "clouded"), (frame, note)
        elif frame < 140 or frame >= 220:
            assert note == "guiding", (frame, note)
            errors.append(abs(error))
        notes.append(note)
        error += ra * RA + dec * DEC

    # A guider that chased the air would be off by 0.42 pixels, which is the shimmer of both axes.
    typical = math.sqrt(sum(each * each for each in errors) / len(errors))
    print(f"off by {typical:.2f} pixels RMS: {dict(collections.Counter(notes))}")
    assert typical < 0.3
