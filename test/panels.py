"""Makes large panels for the scripts. A panel has a list of passes for each variety, and a pass is a word
as the file has it, such as "B" or "B-"."""


def file_of(lists):
    """The varieties are called v0, v1 and so on."""
    return "".join(f"v{number}: {' '.join(passes)}\n" for number, passes in enumerate(lists))


def pass_through(segment, is_backward):
    return segment + "-" if is_backward else segment


def segment_of(word):
    return word.removesuffix("-")


def turned(passes):
    """The same passes, read from their other end."""
    return [pass_through(segment_of(word), not word.endswith("-")) for word in reversed(passes)]


def segments(count):
    return [f"s{number}" for number in range(count)]


def mutated(passes, longest, rng):
    """Returns the passes with one change, to a stretch of at most `longest`."""
    start = rng.randrange(len(passes))
    end = start + rng.randint(1, longest)
    before, stretch, after = passes[:start], passes[start:end], passes[end:]
    rest = before + after
    target = rng.randrange(len(rest))
    return rng.choice([
        rest,  # A deletion.
        before + turned(stretch) + after,  # An inversion.
        before + turned(stretch)[::-1] + after,  # A row of inversions.
        before + stretch * 2 + after,  # A repeat.
        rest[:target] + stretch + rest[target:],  # A move.
        rest + stretch,  # A move to the end.
        before + ["x" + word for word in stretch] + after,  # A substitution.
    ])


def family(variety_count, ancestor, rng, *, longest, most_changes):
    """The first list is the ancestor, and each other is a mutated copy of an earlier one."""
    lists = [ancestor]
    while len(lists) < variety_count:
        child = rng.choice(lists)
        for _ in range(rng.randint(0, most_changes)):
            child = mutated(child, longest, rng)
        lists.append(child)
    return lists
