#!/usr/bin/env python3
"""Tests the check that large_maps.py relies on to find a pinch between two bends. A right map has no pinch,
so only this shows that the check can still find one."""
from collisions import Bend, check_curves, distance_between
from map_reader import Line, Piece


def line_of(bend):
    end_x = bend.x + bend.length
    numbers = [bend.x + bend.pull, bend.y, end_x - bend.pull, bend.end_y, end_x, bend.end_y]
    return Line(bend.width, [Piece("C", bend.x, bend.y, end_x, bend.end_y, numbers)])


def finds_pinch(upper, lower):
    try:
        check_curves([line_of(upper), line_of(lower)], column_lefts=[])
    except AssertionError:
        return True
    return False


def check(upper, drop, shift, distance):
    """The lower bend is the upper one, moved down by `drop` and right by `shift`."""
    lower = upper._replace(y=upper.y + drop, end_y=upper.end_y + drop, x=upper.x + shift)
    found = distance_between(upper, lower)
    assert abs(found - distance) < 0.01, f"{upper} is {distance} from {lower}, not {found}"
    assert finds_pinch(upper, lower) == (distance < upper.width), f"wrong about {upper} and {lower}"


# The distances were found by comparing thousands of points along each bend. The first pair is from the map of
# 60 varieties of `B A B D` and 15 of `A- B C C`.
thick = Bend(y=100, end_y=161, x=310, length=125, pull=56, width=88)
check(thick, 102, -24, 93.67)
check(thick, 102, -15, 88.32)
check(thick, 102, -14, 87.73)
check(thick, 102, 0, 79.76)

thin = Bend(y=0, end_y=200, x=0, length=224, pull=100, width=8)
check(thin, 14, -7, 13.33)
check(thin, 14, 0, 7.38)
check(thin, 14, 40, -26.55)  # The upper one dips below the lower, and comes back.
