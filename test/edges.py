#!/usr/bin/env python3
"""Guides by a star that's near the frame's edge, through the built server."""
from helpers.controller import Setup, server
from helpers.telescope import Star, Telescope, stars_at


class SlowToLock(Telescope):
    """It may take a few frames to lock, and the stars shimmer and drift meanwhile."""

    def lock(self):
        assert "locked" in (self.look() for _ in range(5))


def a_faint_neighbor_does_not_hide_a_guide_star():
    stars = stars_at(40 + 40j, 60 + 90j, 118 + 60j) + [Star(124 + 59j, peak=700)]
    for _ in range(20):
        scope = SlowToLock(stars=stars, setup=Setup(limit=500))
        assert scope.fields["stars"] == "3"
        assert {scope.look() for _ in range(200)} == {"guiding"}


with server():
    a_faint_neighbor_does_not_hide_a_guide_star()
