#!/usr/bin/env python3
"""Shows the built server things that it mustn't take for guide stars."""
import cluster
from controller import server


def a_cluster_does_not_stand_in_for_a_hidden_guide_star():
    controller, clear, clouded = cluster.guide(55)
    for _ in range(20):
        answer = controller.ask(clouded)
        assert cluster.is_refusal(answer), (answer, controller.fields)
    assert controller.ask(clear) == (0, 0, "recovered")


with server():
    a_cluster_does_not_stand_in_for_a_hidden_guide_star()
