#!/usr/bin/env python3
"""Reports on large panels with the built program. It rebuilds every variety from the table alone, and
checks that a report on 500 related varieties of 2,000 segments takes no longer than their map."""
import random
import resource

from panels import family, file_of, segments, turned
from program import run

HEADINGS = "reference position after kind from to count varieties".split()


def time_of(file, *options):
    """The program's processor time, which other work on the machine changes little."""
    before = resource.getrusage(resource.RUSAGE_CHILDREN)
    run(file, *options)
    after = resource.getrusage(resource.RUSAGE_CHILDREN)
    return after.ru_utime + after.ru_stime - before.ru_utime - before.ru_stime


def rebuilt(reference, changes):
    """Makes the other changes from right to left, and then turns the inversions."""
    words, origins = list(reference), list(range(len(reference)))
    for position, kind, old, new in reversed(changes):
        assert reference[position : position + len(old)] == old
        if kind != "inversion":
            words[position : position + len(old)] = new
            origins[position : position + len(old)] = [None] * len(new)

    landings = {origin: at for at, origin in enumerate(origins)}
    for position, kind, old, new in changes:
        if kind == "inversion":
            assert new == turned(old)
            start, end = landings[position], landings[position + len(old) - 1] + 1
            words[start:end] = turned(words[start:end])
    return words


def check(lists):
    table = run(file_of(lists), "--report", "--reference", "v0")
    headings, *rows = [line.split("\t") for line in table.splitlines()]
    assert headings == HEADINGS
    assert len({tuple(row[:6]) for row in rows}) == len(rows), "two rows have the same change"

    reference, changes, keys = lists[0], [[] for _ in lists], []
    for name, position, after, kind, old, new, count, names in rows:
        position, numbers = int(position), [int(each[1:]) for each in names.split(":")]
        old, new = [[] if field == "-" else field.split() for field in [old, new]]
        assert name == "v0" and after == (reference[position - 1] if position else "-")
        assert numbers == sorted(set(numbers)) and len(numbers) == int(count)
        keys.append((position, len(old), numbers[0]))
        for number in numbers:
            changes[number].append((position, kind, old, new))
    assert keys == sorted(set(keys)), "the rows are out of order"

    for number, words in enumerate(lists):
        assert rebuilt(reference, changes[number]) == words, f"v{number}'s rows don't give back its list"


rng = random.Random(1)
for longest in [4, 200]:
    lists = family(500, segments(2_000), rng, longest=longest, most_changes=5)
    check(lists)
    file = file_of(lists)
    report_time, map_time = min(time_of(file, "--report") for _ in range(3)), time_of(file)
    assert report_time <= map_time, f"the report took {report_time:.2f} s, and the map {map_time:.2f} s"

check(family(5, segments(100_000), rng, longest=10_000, most_changes=5))
check(family(10, rng.choices(["a", "b", "c", "a-"], k=10_000), rng, longest=1_000, most_changes=5))
check([rng.sample(segments(2_000), 2_000) for _ in range(20)])
check([["a"] * 10_000, ["a-"] * 10_001])
