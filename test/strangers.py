#!/usr/bin/env python3
"""Shows the built server things that it mustn't take for guide stars."""
import array

from helpers import cluster
from helpers.controller import server
from helpers.telescope import SIDE, Telescope


def a_cluster_does_not_stand_in_for_a_hidden_guide_star():
    controller, clear, clouded = cluster.guide(55)
    for _ in range(20):
        answer = controller.ask(clouded)
        assert cluster.is_refusal(answer), (answer, controller.fields)
    assert controller.ask(clear) == (0, 0, "recovered")


class Striped(Telescope):
    """Two of its columns and two of its rows read too high, and its night begins under cloud."""

    def __init__(self, warmth):
        self.warmth = warmth
        super().__init__()

    def send(self, frame):
        pixels = array.array("H", frame)
        for i in range(SIDE):
            for x, y in (20, i), (105, i), (i, 20), (i, 108):
                pixels[y * SIDE + x] += self.warmth
        super().send(pixels.tobytes())

    def lock(self):
        for _ in range(30):
            assert self.ask(self.night.expose([])) == (0, 0, "too-few-stars"), self.warmth
        super().lock()


def warm_lines_do_not_pass_for_stars():
    for warmth in 20 * [50, 70, 100, 150]:
        scope = Striped(warmth)
        assert scope.fields["stars"] == "6"
        assert all(scope.look() == "guiding" for _ in range(100))
        assert abs(scope.error) <= 2


with server():
    a_cluster_does_not_stand_in_for_a_hidden_guide_star()
    warm_lines_do_not_pass_for_stars()
