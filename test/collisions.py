"""Finds the places in a map where strands' paint meets that shouldn't. The lines are map_reader's."""
import bisect
import functools
import math
from collections import namedtuple

# An S-curve from left to right. Its control points are `pull` in from its ends.
Bend = namedtuple("Bend", "y end_y x length pull width")

# A turnaround, mirrored if need be so that its upright is on the right. `x` is the upright's.
Turn = namedtuple("Turn", "top bottom x radius width")


def check_apart(lines):
    """Sweeps along each way, noting how far each row or column of pixels has been painted."""
    straights = []
    for line in lines:
        for command, from_x, from_y, to_x, to_y, _ in line.pieces:
            start, end, across = (from_x, to_x, to_y) if command == "H" else (from_y, to_y, to_x)
            if command in "HV" and start != end:
                straights.append((min(start, end), max(start, end), command, across, line.width // 2))

    painted = {"H": {}, "V": {}}
    for low, high, command, across, half in sorted(straights):
        for pixel in range(across - half, across + half):
            assert painted[command].get(pixel, low) <= low, f"two {command} pieces at {pixel} overlap from {low}"
            painted[command][pixel] = high


def read_curves(lines, column_lefts):
    """Returns the bends in each gap, and the turnarounds on each side of each gap."""
    bends, turns = {}, {}
    for width, pieces in lines:
        for at, (command, from_x, from_y, to_x, to_y, numbers) in enumerate(pieces):
            gap = bisect.bisect(column_lefts, from_x)
            if command == "C":
                (x, y), (end_x, end_y) = sorted([(from_x, from_y), (to_x, to_y)])
                pull = abs(numbers[0] - from_x)
                assert numbers[1:4:2] == [from_y, to_y] and numbers[0] - from_x == to_x - numbers[2]
                bends.setdefault(gap, []).append(Bend(y, end_y, x, end_x - x, pull, width))
            elif command == "V":
                corner = pieces[at - 1]
                top, bottom = sorted([corner.from_y, pieces[at + 1].to_y])
                side = 1 if corner.from_x < from_x else -1
                turns.setdefault((gap, side), []).append(Turn(top, bottom, side * from_x, corner.numbers[0], width))
    return bends.values(), turns.values()


def neighbors(curves, ends):
    """Yields the pairs of curves of which the second has both ends beyond the first's, with no such
    curve between them. Any other two either cross, or are kept apart by one that's between."""
    curves = sorted(curves, key=ends)
    far_ends = [ends(curve)[1] for curve in curves]
    next_beyond = dict(zip(sorted(far_ends), sorted(far_ends)[1:]))
    for at, curve in enumerate(curves):
        own, nearest = far_ends[at], math.inf
        for other in range(at + 1, len(curves)):
            if own < far_ends[other] < nearest:
                nearest = far_ends[other]
                yield curve, curves[other]
                if nearest == next_beyond[own]:
                    break


def spot(bend, t):
    """The point of the bend's center line at t, which goes from 0 to 1."""
    u = 1 - t
    x = bend.x + 3 * u * t * (u * bend.pull + t * (bend.length - bend.pull)) + t**3 * bend.length
    return x, bend.y + (bend.end_y - bend.y) * t * t * (3 - 2 * t)


def least_along(bend, measure):
    """Returns the least that `measure` gives for a point of the bend, and that point. There may be several
    dips, so it looks along the whole bend before it closes in to a tenth of a pixel."""
    step = 1 / 20
    value, best = min((measure(spot(bend, at * step)), at * step) for at in range(21))
    while step * bend.length > 0.1:
        step /= 2
        for t in [best - step, best + step]:
            if 0 <= t <= 1 and (found := measure(spot(bend, t))) < value:
                value, best = found, t
                break
    return value, spot(bend, best)


def clearance(point, bend):
    """How far the point is from the bend's center line, which goes on level beyond its ends. It's negative
    if the point is below the line."""
    x, y = point
    distance_to = functools.partial(math.dist, point)
    _, on_curve = least_along(bend, distance_to)
    before, after = (min(x, bend.x), bend.y), (max(x, bend.x + bend.length), bend.end_y)
    nearest = min([before, on_curve, after], key=distance_to)
    return math.copysign(distance_to(nearest), nearest[1] - y)


@functools.cache
def distance_between(upper, lower):
    """The least distance from the upper bend to the lower one's center line. It's negative if it dips below."""
    return least_along(upper, lambda point: clearance(point, lower))[0]


def are_plainly_apart(upper, lower, reach):
    """A quick test, by the heights that they span and by how steep they can be."""
    if max(upper.y, upper.end_y) + reach <= min(lower.y, lower.end_y):
        return True
    if (upper.length, upper.pull) != (lower.length, lower.pull) or 3 * upper.pull < upper.length:
        return False
    slope = (lower.end_y - lower.y) / (lower.length - lower.pull)  # It's steepest in the middle.
    height = min(lower.y - upper.y, lower.end_y - upper.end_y) - max(slope * (lower.x - upper.x), 0)
    return height >= reach * math.hypot(1, slope)


def room_inside(outer, inner):
    """The least distance from an inner turnaround's corners out to an outer one's center line."""
    least = math.inf
    for angle in [step * math.pi / 16 for step in range(9)]:
        x = inner.x - inner.radius * (1 - math.cos(angle))
        inset = inner.radius * (1 - math.sin(angle))
        for margin in [inner.top - outer.top, outer.bottom - inner.bottom]:
            across, along = outer.radius - (outer.x - x), outer.radius - (margin + inset)
            beyond = math.hypot(across, along) if min(across, along) > 0 else max(across, along)
            least = min(least, outer.radius - beyond)
    return least


def check_curves(lines, column_lefts):
    """Checks that two curves' paint only meets if they cross."""
    bends, turns = read_curves(lines, column_lefts)
    for gap in bends:
        for upper, lower in neighbors(gap, lambda bend: (bend.y, bend.end_y)):
            reach = (upper.width + lower.width) / 2
            if not are_plainly_apart(upper, lower, reach):
                # Many pairs have the same shape, so they're moved to one place for the cache.
                moved = [
                    bend._replace(x=bend.x - upper.x, y=bend.y - upper.y, end_y=bend.end_y - upper.y)
                    for bend in [upper, lower]
                ]
                assert distance_between(*moved) >= reach, f"{upper} pinches {lower}"
    for side in turns:
        for outer, inner in neighbors(side, lambda turn: (turn.top, -turn.bottom)):
            assert room_inside(outer, inner) >= (outer.width + inner.width) / 2, f"{outer} pinches {inner}"
