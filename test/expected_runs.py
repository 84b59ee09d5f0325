#!/usr/bin/env python3
"""Tries the built program, $PROGRAM, on sites with expected runs. It runs in an empty folder."""
import itertools
from pathlib import Path

from sites import EXCHANGE, Site, lines, row

N = {"run": "n", "volume": "a", "size": "40MB"}


def check(runs, moves, exit_code, expected=(N,), unlinked=(), tolerance_percent=100, **settings):
    """Runs plan and then apply on a new site. They have to agree, and this returns the plan."""
    site = Site(runs, expected=expected, tolerance_percent=tolerance_percent, **settings)
    for path in runs.keys() & unlinked:
        (site.links / Path(path).name).unlink()

    plan, applied = site.run("plan", exit_code), site.run("apply", exit_code)
    made = lines(applied, "Moved")
    assert (len(made) if isinstance(moves, int) else made) == moves, applied
    assert plan.count(" -> ") == len(made), plan
    assert lines(plan, "Not reached") == lines(applied, "Not reached"), (plan, applied)
    assert site.names() == sorted(Path(path).name for path in runs)
    return plan


def test_room_is_made_unless_the_entry_is_stale():
    runs = {"a/x": 50, "a/y": 30}
    for entry in [N, N | {"until": "2099-01-01T00:00:00+05:30"}, N | {"run": "n" * 300}]:
        plan = check(runs, ["y, a -> b"], 0, [entry], pinned=["x"])
        assert row(plan, "a") == "a 100.0 MB 40.0 MB 80.0 MB 80.0% 50.0 MB 50.0%"
    for entry, more in [(N | {"until": "2020-01-01T00:00:00Z"}, {}), (N, {"b/n": 10})]:
        plan = check(runs | more, [], 0, [entry], pinned=["x"])
        assert plan.startswith("Note: n is no longer expected") and "kept" not in row(plan, "volume")


def test_room_that_cannot_be_made():
    runs, lack = {"a/x": 50, "a/y": 30}, "a lacks room for n: 20.0 MB more has to be freed"
    cases = [({}, "40.0 MB", lack), ({"a/n": 25}, "15.0 MB", lack),
             ({"a/n": 45}, "0 B", "a is 25.0 MB above its allowance")]
    for (more, kept, reason), unlinked in itertools.product(cases, [[], ["a/n"]]):
        plan = check(runs | more, [], 1, unlinked=unlinked, pinned=["x", "y"])
        assert reason in lines(plan, "Not reached") and row(plan, "a").startswith(f"a 100.0 MB {kept} ")


def test_not_a_byte_of_kept_room_is_taken():
    for size, moves, exit_code in [("19984640", ["z, b -> a"], 0), ("19984641", [], 1)]:
        check({"a/x": 50, "b/z": 30}, moves, exit_code, [N | {"size": size}], retiring="b", pinned=["x"])


def test_a_stop_takes_no_kept_room():
    for size, moves, exit_code in [("5MB", 0, 1), ("500kB", 3, 0)]:
        entry = N | {"volume": "c", "size": size}
        check(**EXCHANGE, moves=moves, exit_code=exit_code, expected=[entry], tolerance_percent=2)


def test_partners():
    apart = [["x", "n"]]
    assert "no such run" not in check({"a/x": 10}, ["x, a -> b"], 0, apart=apart)
    assert "Not reached: x shares a " in check({"a/x": 10}, [], 1, apart=apart, pinned=["x"])
    assert "Not reached: x shares a " in check({}, [], 1, [N, N | {"run": "x", "size": "10MB"}], apart=apart)
    check({"b/x": 10}, [], 1, apart=apart, retiring="b")


def test_leveling():
    runs = {f"{volume}/{volume}{n}": 10 for volume in "ab" for n in range(4)}
    plan = check(runs, 2, 0, tolerance_percent=2)
    assert row(plan, "a").endswith("20.0 MB 20.0%") and row(plan, "b").endswith("60.0 MB 60.0%")


def test_room_comes_before_retiring():
    runs = {"a/x": 50, "a/y": 30, "b/w": 60, "c/z": 35}
    plan = check(runs, ["y, a -> b"], 1, volumes="abc", retiring="c", pinned=["x", "w"])
    assert lines(plan, "Not reached") == ["z stays on c, which is retiring: no safe way to move it was found"]


def test_a_stale_entry_is_not_brought_into_force_at_the_cost_of_the_goal():
    check({"a/x": 50, "c/y": 60, "b/n": 10}, ["n, b -> c"], 0, [N | {"size": "70MB"}], volumes="abc", retiring="b")
    check({"b/r": 30, "b/s": 30}, ["s, b -> a"], 0, [N | {"run": "r", "size": "80MB"}], tolerance_percent=2)


test_room_is_made_unless_the_entry_is_stale()
test_room_that_cannot_be_made()
test_not_a_byte_of_kept_room_is_taken()
test_a_stop_takes_no_kept_room()
test_partners()
test_leveling()
test_room_comes_before_retiring()
test_a_stale_entry_is_not_brought_into_force_at_the_cost_of_the_goal()
