#!/usr/bin/env python3
"""Hides a guide star in each of 1,000 clusters. The gate doesn't run this, so after `stet build`:

    PROGRAM=tmp/main PORT=7624 PYTHONPATH=test python3 -B slow/clusters.py
"""
import concurrent.futures

from helpers import cluster
from helpers.controller import server


def is_fooled(seed):
    controller, _clear, clouded = cluster.guide(seed)
    return not cluster.is_refusal(controller.ask(clouded))


with server(), concurrent.futures.ThreadPoolExecutor(4) as pool:
    seeds = [seed for seed, fooled in enumerate(pool.map(is_fooled, range(1000))) if fooled]
    print("false matches:", seeds)
    assert len(seeds) <= 3
