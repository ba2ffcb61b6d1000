#!/usr/bin/env python3
"""Reports on large panels with the built program. It rebuilds every variety from the table alone, and
checks that a report on 500 related varieties of 2,000 segments takes no longer than their map."""
import os
import random
import resource
import subprocess

HEADINGS = "reference position after kind from to count varieties".split()


def turned(words):
    return [word[:-1] if word.endswith("-") else word + "-" for word in reversed(words)]


def mutated(words, longest, rng):
    """Returns the words with one deletion, inversion, row of inversions, repeat, move or substitution."""
    start = rng.randrange(len(words))
    end = start + rng.randint(1, longest)
    before, stretch, after = words[:start], words[start:end], words[end:]
    return rng.choice([
        before + after,
        before + turned(stretch) + after,
        before + turned(stretch)[::-1] + after,
        before + stretch * 2 + after,
        before + after + stretch,
        before + ["x" + word for word in stretch] + after,
    ])


def family(variety_count, ancestor, longest, rng):
    lists = [ancestor]
    while len(lists) < variety_count:
        child = rng.choice(lists)
        for _ in range(rng.randrange(6)):
            child = mutated(child, longest, rng)
        lists.append(child)
    return lists


def run(*arguments):
    """Returns the output and the processor time, which other work on the machine changes little."""
    before = resource.getrusage(resource.RUSAGE_CHILDREN)
    output = subprocess.run([os.environ["PROGRAM"], "in", *arguments], stdout=subprocess.PIPE, check=True).stdout
    after = resource.getrusage(resource.RUSAGE_CHILDREN)
    return output, after.ru_utime + after.ru_stime - before.ru_utime - before.ru_stime


def rebuilt(reference, changes):
    """Makes the other changes from right to left, and then turns the inversions."""
    words, origins = list(reference), list(range(len(reference)))
    for position, kind, old, new in reversed(changes):
        assert reference[position : position + len(old)] == old
        if kind != "inversion":
            words[position : position + len(old)] = new
            origins[position : position + len(old)] = [None] * len(new)

    landings = {origin: at for at, origin in enumerate(origins)}
    for position, kind, old, new in changes:
        if kind == "inversion":
            assert new == turned(old)
            start, end = landings[position], landings[position + len(old) - 1] + 1
            words[start:end] = turned(words[start:end])
    return words


def check(lists):
    """Leaves the panel in the file `in`."""
    with open("in", "w") as file:
        file.writelines(f"v{number}: {' '.join(words)}\n" for number, words in enumerate(lists))

    headings, *rows = [line.split("\t") for line in run("--report", "--reference", "v0")[0].decode().splitlines()]
    assert headings == HEADINGS
    assert len({tuple(row[:6]) for row in rows}) == len(rows), "two rows have the same change"

    reference, changes, keys = lists[0], [[] for _ in lists], []
    for name, position, after, kind, old, new, count, names in rows:
        position, numbers = int(position), [int(each[1:]) for each in names.split(":")]
        old, new = [[] if field == "-" else field.split() for field in [old, new]]
        assert name == "v0" and after == (reference[position - 1] if position else "-")
        assert numbers == sorted(set(numbers)) and len(numbers) == int(count)
        keys.append((position, len(old), numbers[0]))
        for number in numbers:
            changes[number].append((position, kind, old, new))
    assert keys == sorted(set(keys)), "the rows are out of order"

    for number, words in enumerate(lists):
        assert rebuilt(reference, changes[number]) == words, f"v{number}'s rows don't give back its list"


def segments(count):
    return [f"s{number}" for number in range(count)]


rng = random.Random(1)
for longest in [4, 200]:
    check(family(500, segments(2_000), longest, rng))
    report_time, map_time = min(run("--report")[1] for _ in range(3)), run()[1]
    assert report_time <= map_time, f"the report took {report_time:.2f} s, and the map {map_time:.2f} s"

check(family(5, segments(100_000), 10_000, rng))
check(family(10, rng.choices(["a", "b", "c", "a-"], k=10_000), 1_000, rng))
check([rng.sample(segments(2_000), 2_000) for _ in range(20)])
check([["a"] * 10_000, ["a-"] * 10_001])
