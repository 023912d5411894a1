#!/usr/bin/env python3
"""Guides by a star that's near the frame's edge, through the built server."""
from helpers.controller import server
from helpers.telescope import SETUP, Telescope, expose

INNER_STARS = [40 + 40j, 60 + 90j]


class Neighbored(Telescope):
    setup = SETUP.replace("limit=50", "limit=500")

    def expose(self, shift):
        return expose([star + shift for star in self.stars], faint=[124 + 59j + shift])

    def lock(self):
        assert "locked" in (self.look() for _ in range(5))


def a_faint_neighbor_does_not_hide_a_guide_star():
    for _ in range(20):
        scope = Neighbored(stars=INNER_STARS + [118 + 60j])
        assert scope.fields["stars"] == "3"
        assert {scope.look() for _ in range(200)} == {"guiding"}


with server():
    a_faint_neighbor_does_not_hide_a_guide_star()
