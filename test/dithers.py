#!/usr/bin/env python3
"""Dithers simulated mounts through the built server."""
from helpers.controller import Controller, Setup, server
from helpers.telescope import FIELD, PERFECT, Telescope, rng, stars_at

WIDE_LIMIT = Setup(limit=500)


def on_perfect_night(setup=WIDE_LIMIT, **options):
    return Telescope(night=PERFECT, setup=setup, **options)


def dithers_are_ordered_in_full_and_do_not_add_up():
    scope = on_perfect_night()
    assert scope.dither("3,-2") == (30, -20)
    assert scope.fields == {"stars": "6", "shift": "-3.00,2.00"}
    for _ in range(50):
        assert (scope.look(), scope.steps) == ("guiding", (0, 0))
        assert all(abs(float(part)) <= 0.01 for part in scope.fields["shift"].split(","))
    assert scope.dither("1,1") == (-20, 30)
    scope.run(10)
    assert scope.dither("0,0") == (-10, -10)
    scope.run(10)
    assert scope.say("DITHER 4,4") == "DITHERING"
    assert scope.dither("1.5,0") == (15, 0)


def a_late_dither_is_not_ordered_again():
    turned = dict(ra=0.2j, dec=-0.1)
    scope = on_perfect_night(Setup(limit=500, **turned), **turned)
    scope.owed.append((0, 0))
    assert scope.dither("3,-2") == (-10, -30)
    assert scope.error == 0
    for _ in range(50):
        scope.run(1)
        assert abs(scope.error - (3 - 2j)) <= 0.5


def bad_dithers_change_nothing():
    fresh = Controller(WIDE_LIMIT)
    assert fresh.say("DITHER 1,1").startswith("ERROR no-stars ")
    assert fresh.say("DITHER 21,0").startswith("ERROR bad-dither ")
    scope = on_perfect_night()
    for rest in "", " 1", " 1,1 now", " nan,0", " 0,-20.5":
        assert scope.refusal("DITHER" + rest) == "bad-dither"
    assert (scope.look(), scope.steps) == ("guiding", (0, 0))
    assert scope.dither("20,-20") == (200, -200)


def a_dither_needs_room():
    scope = on_perfect_night(stars=stars_at(40 + 40j, 60 + 90j, 117 + 60j))
    assert scope.dither("-4,0") == (-40, 0)
    scope.run(10)
    assert scope.refusal("DITHER 4,0") == "no-room"
    scope.run(10)
    assert abs(scope.error + 4) < 0.01
    assert scope.dither("1,0") == (50, 0)
    assert scope.dither("2,0") == (10, 0)  # That leaves just 8 pixels.


def a_dither_leaves_the_stars_whole():
    for third, step, width, refused, accepted in [
        (99 + 60j, 0.13, 3, 20, 10),
        (112 + 60j, 0.1, 5, 7, -7),
        (108.5 + 60j, 0.1, 8, 10, -10),
    ]:
        stars = stars_at(40 + 40j, 60 + 90j, third, width=width)
        options = dict(stars=stars, ra=step, dec=step * 1j)
        scope = on_perfect_night(**options)
        scope.run(10)
        assert scope.say(f"DITHER {refused},0").startswith("ERROR no-room ")
        assert (scope.look(), scope.steps) == ("guiding", (0, 0))

        scope = on_perfect_night(**options)
        scope.run(10)
        assert scope.dither(f"{accepted},0") == (10 * accepted, 0)
        assert all(scope.look() == "guiding" for _ in range(40))
        assert abs(scope.error - accepted) <= 0.5


def a_dither_holds_until_a_setup():
    scope = on_perfect_night()
    scope.dither("3,-2")
    scope.run(10)
    assert all(scope.look_at_cloud() == "clouded" for _ in range(20))
    scope.error += 4
    scope.run(40)
    assert abs(scope.error - (3 - 2j)) <= 0.5

    def interruption():
        assert scope.refusal("DITHER 1,1") == "busy"

    assert scope.calibrate(interruption) == "calibrated"
    scope.run(40)
    assert abs(scope.error - (3 - 2j)) <= 0.5
    assert scope.say(scope.setup.line()).startswith("READY")
    assert (scope.look(), scope.look(), scope.steps) == ("locked", "guiding", (0, 0))


def two_dithers_with_no_frame_between_go_further_than_one():
    scope = on_perfect_night(stars=stars_at(40 + 40j, 60 + 90j, 99 + 60j))
    refusal = "ERROR no-room too few guide stars would be sure to stay whole"
    assert scope.say("DITHER 18,0") == refusal
    assert [scope.say("DITHER 14,0"), scope.say("DITHER 18,0")] == ["DITHERING", "DITHERING"]
    scope.look()
    assert scope.answer == "NUDGE 1 180 0 guiding stars=3 shift=-18.00,0.00"


def a_dither_during_a_halt_is_ordered_after_measuring():
    scope = on_perfect_night(dec=-0.1j)
    scope.error += 2j
    scope.run(5)
    assert scope.look() == "halted"
    assert scope.say("DITHER 3,-2") == "DITHERING"
    for _ in range(2):
        assert (scope.look(), scope.steps) == ("halted", (0, 0))
    assert scope.calibrate() == "calibrated"
    assert all(scope.look() == "guiding" for _ in range(40))
    assert abs(scope.error - (3 - 2j)) <= 0.5


def a_dither_back_waits_until_enough_stars_agree():
    scope = on_perfect_night()
    assert scope.say("DITHER 3,-2") == "DITHERING"
    scope.run(10)
    assert scope.say("DITHER 0,0") == "DITHERING"
    scope.look(PERFECT.expose(FIELD[:3], scope.error))
    assert scope.answer == "NUDGE 11 0 0 clouded"
    scope.look(PERFECT.expose(FIELD[:4], scope.error))
    assert scope.answer == "NUDGE 12 -30 20 recovered stars=4 shift=3.00,-2.00"


def the_rest_of_a_limited_dither_is_eased_in_after_measuring():
    scope = on_perfect_night(Setup(limit=50))
    scope.run(10)
    assert scope.say("DITHER 20,0") == "DITHERING"
    scope.look()
    assert scope.answer == "NUDGE 11 50 0 limited stars=6 shift=-20.00,0.00"
    assert scope.calibrate() == "calibrated"
    assert scope.next_steps(5) == [(50, 0), (50, 0), (28, 0), (10, 0), (5, 0)]


def a_worn_mount_is_dithered_all_night():
    for length in 0.13, 0.07:
        scope = Telescope(length, length * 1j, is_worn=True, setup=WIDE_LIMIT)
        for _ in range(40):
            x, y = rng.uniform(-10, 10), rng.uniform(-10, 10)
            scope.dither(f"{x},{y}")
            scope.run(39)
            assert abs(scope.error - complex(x, y)) <= 1


with server():
    dithers_are_ordered_in_full_and_do_not_add_up()
    a_late_dither_is_not_ordered_again()
    bad_dithers_change_nothing()
    a_dither_needs_room()
    a_dither_leaves_the_stars_whole()
    a_dither_holds_until_a_setup()
    a_worn_mount_is_dithered_all_night()
    two_dithers_with_no_frame_between_go_further_than_one()
    a_dither_during_a_halt_is_ordered_after_measuring()
    a_dither_back_waits_until_enough_stars_agree()
    the_rest_of_a_limited_dither_is_eased_in_after_measuring()
