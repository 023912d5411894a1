#!/usr/bin/env python3
"""Measures and halts simulated mounts through the built server."""
import dataclasses

from helpers.controller import Setup, server
from helpers.telescope import FIELD, ORDINARY, PERFECT, Telescope, stars_at


def misdescribed_motors_are_measured():
    scope = Telescope(0.18 + 0.24j, 0.032 - 0.024j, is_worn=True)
    scope.check_measuring()
    scope.check_coming_home()


def measuring_outlasts_frames_without_stars():
    for blank, wrong in (60, 1), (0, 200):
        scope = Telescope(0.18 + 0.24j, 0.032 - 0.024j, is_worn=True)

        def interruption():
            assert all(scope.look_at_cloud() == "clouded" for _ in range(blank))
            assert all(scope.look(b"short") == "wrong-size" for _ in range(wrong))

        scope.check_measuring(interruption)


def a_reversed_motor_is_halted_and_then_measured():
    scope = Telescope(dec=-0.1j)
    while scope.look() != "halted":
        assert abs(scope.error) < 25
    assert all(scope.look() == "halted" for _ in range(20))
    assert [scope.look_at_cloud(), scope.look()] == ["clouded", "halted"]
    scope.check_measuring()
    scope.check_coming_home()


def a_motor_that_sticks_is_halted_and_cannot_be_measured():
    scope = Telescope()
    assert all(scope.look() == "guiding" for _ in range(1000))
    scope.dec.is_stuck = True
    while abs(scope.error.imag) < 3:
        scope.look()
    assert "halted" in [scope.look() for _ in range(30)]
    scope.error = 0j
    assert scope.look() == "halted"
    assert scope.calibrate() == "halted"
    assert scope.say(scope.setup.line()).startswith("READY")
    assert scope.look() == "locked"


def good_motors_are_not_halted():
    for length in 0.13, 0.07:
        scope = Telescope(length, length * 1j, is_worn=True)
        scope.run(600)
        assert all(scope.look_at_cloud() == "clouded" for _ in range(100))
        scope.check_coming_home()
        scope.run(600)
        scope.error += 15 - 10j
        scope.check_coming_home()
        scope.run(620)


def trials_stop_short_of_the_edge():
    no_drift = dataclasses.replace(ORDINARY, drift=0)
    Telescope(stars=stars_at(40 + 40j, 60 + 90j, 117 + 60j), night=no_drift).check_measuring()


def a_setup_ends_the_measuring():
    scope = Telescope()
    assert scope.say("CALIBRATE") == "CALIBRATING"
    assert all(scope.look() == "calibrating" for _ in range(5))
    assert scope.say(scope.setup.line()) == "READY bytes=32768 limit=50"
    assert [scope.look(), scope.look()] == ["locked", "guiding"]


def a_setup_forgets_the_results():
    scope = Telescope(ra=-0.1)
    scope.check_measuring()
    assert scope.say(scope.setup.line()).startswith("READY")
    assert scope.ask(ORDINARY.expose(FIELD)) == (0, 0, "locked")
    assert scope.ask(ORDINARY.expose(FIELD, shift=1)) == (-4, 0, "guiding")


def measuring_again_starts_from_the_setup():
    scope = Telescope(0.2, 0.2j, night=PERFECT, setup=Setup(limit=500))
    for _ in range(2):
        assert scope.say("CALIBRATE") == "CALIBRATING"
        assert scope.next_steps(3) == [(0, 0), (2, 0), (2, 0)]
        assert scope.finish_measuring() == "calibrated"
        scope.check_results(within=0.01)
        scope.run(20)


with server():
    misdescribed_motors_are_measured()
    measuring_outlasts_frames_without_stars()
    a_reversed_motor_is_halted_and_then_measured()
    a_motor_that_sticks_is_halted_and_cannot_be_measured()
    good_motors_are_not_halted()
    trials_stop_short_of_the_edge()
    a_setup_ends_the_measuring()
    a_setup_forgets_the_results()
    measuring_again_starts_from_the_setup()
