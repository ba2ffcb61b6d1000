#!/usr/bin/env python3
"""Runs --short on a large panel of gene names, some of which end alike. Its map and report have to be those
of the same panel with its segments renamed, except that the map's tooltips keep the full names."""
import os
import random
import re
import subprocess
from collections import Counter

TOOLTIP = re.compile("<title>.*</title>")


def file_of(lists, names):
    return "".join(
        f"v{number}: {' '.join(names[segment] + sign for segment, sign in passes)}\n"
        for number, passes in enumerate(lists)
    )


def run(file, *arguments):
    command = [os.environ["PROGRAM"], *arguments]
    return subprocess.run(command, input=file.encode(), stdout=subprocess.PIPE, check=True).stdout.decode()


rng = random.Random(1)
count = 20_000
genes = [f"TraesCS1{genome}02G{number:06}" for genome in "AB" for number in range(count)]

# Each variety has a few passes turned, and a few segments swapped for their twins in the B genome.
lists = [[(segment, "") for segment in range(count)] for _ in range(20)]
for passes in lists[1:]:
    for at in rng.sample(range(count), 200):
        passes[at] = rng.choice([(at, "-"), (count + at, "")])

endings = Counter(genes[segment][-6:] for segment in {segment for passes in lists for segment, _ in passes})
shown = [gene if endings[gene[-6:]] > 1 else "…" + gene[-6:] for gene in genes]
whole, renamed = file_of(lists, genes), file_of(lists, shown)

assert run(whole, "--report", "--short", "6") == run(renamed, "--report"), "the reports differ"

svg = run(whole, "--short", "6")
assert TOOLTIP.sub("", svg) == TOOLTIP.sub("", run(renamed)), "the maps differ"
assert TOOLTIP.findall(svg) == TOOLTIP.findall(run(whole)), "the tooltips differ"
