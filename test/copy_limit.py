#!/usr/bin/env python3
"""Tries the built program, $PROGRAM, on sites with a copy limit. It runs in an empty folder."""
import fcntl
import os

from sites import EXCHANGE, Site, lines, row, start_job

FOUR = {f"a/r{n}": 10 for n in range(4)}
THREE = {f"a/r{n}": 10 for n in range(3)}


def check(site, moves, later=None, not_reached=None, exit_code=0):
    """Runs plan and then apply, which have to agree. Returns the plan."""
    plan, applied = site.run("plan", exit_code), site.run("apply", exit_code)
    assert lines(applied, "Moved") == moves, applied
    for output in [plan, applied]:
        assert sum(line[:1].isdigit() for line in output.splitlines()) == len(moves), output
        assert lines(output, "Left for later") == ([later] if later else []), output
        assert lines(output, "Not reached") == ([not_reached] if not_reached else []), output
    assert plan.count("temporary stop") == applied.count("temporary stop")
    assert lines(plan, "Note") == lines(applied, "Note")
    return plan


def after(output, volume):
    return " ".join(row(output, volume).split()[-3:-1])


def to_b(*runs):
    return [f"{run}, a -> b" for run in runs]


def test_the_work_is_spread_over_two_applies():
    site = Site(FOUR, copy_limit="15MB")
    plan = check(site, to_b("r0"), "1 move, 10.0 MB")
    assert (after(plan, "a"), after(plan, "b")) == ("30.0 MB", "10.0 MB")
    check(site, to_b("r1"))


def test_the_limit_is_exact():
    site = Site(FOUR, copy_limit="20013056")
    check(site, to_b("r0", "r1"))
    site = Site(FOUR, copy_limit="20013055")
    check(site, to_b("r0"), "1 move, 10.0 MB")
    for limit in ["0", "soon"]:
        site = Site(FOUR, copy_limit=limit)
        check(site, [], exit_code=2)
        assert site.names_on("b") == []


def test_retiring():
    site = Site(THREE, copy_limit="25MB", retiring="a")
    check(site, to_b("r0", "r1"), "1 move, 10.0 MB")
    site = Site(THREE | {"a/p": 10}, copy_limit="25MB", retiring="a", pinned=["p"])
    check(site, to_b("r0", "r1"), "1 move, 10.0 MB", "p stays on a, which is retiring: it's pinned", 1)


def test_a_run_that_is_larger_than_the_limit():
    why = "it's larger than the copy limit"
    site = Site({"a/x": 30, "a/y": 10}, copy_limit="20MB", retiring="a")
    plan = check(site, to_b("y"), None, f"x stays on a, which is retiring: {why}", 1)
    assert lines(plan, "Note") == [f"x can't move: {why}"]

    site = Site(THREE | {"a/x": 30}, copy_limit="25MB")
    check(site, to_b("r0", "r1"), "1 move, 10.0 MB")
    check(site, to_b("r2"))
    assert site.names_on("a") == ["x"]


def test_a_run_waits_at_its_stop():
    site = Site(**EXCHANGE, copy_limit="60MB")
    assert "b -> c  temporary stop" in check(site, ["gfs-18, b -> c"], "2 moves, 80.0 MB")
    check(site, ["gfs-06, a -> b"], "1 move, 35.0 MB")
    check(site, ["gfs-18, c -> a"])


def test_applies_end_while_a_run_is_held(is_locked):
    site = Site({"a/p": 15, "a/q": 20, "b/big": 45, "b/held": 10}, copy_limit="50MB")
    if is_locked:
        job = os.open(site.top / "b/held", os.O_RDONLY)
        fcntl.flock(job, fcntl.LOCK_SH)
    else:
        job = os.open(site.top / "b/held/data", os.O_WRONLY)
    for _ in range(3):
        site.run("apply")
    last = site.run("apply")
    assert "Moved" not in last and "Left for later" not in last, last
    assert site.names_on("a") == ["big"] and "can't move" not in site.run("plan")
    os.close(job)


def test_room_is_made_before_a_volume_is_emptied():
    site = Site({"a/x": 34, "a/y": 19, "c/z": 44}, copy_limit="50MB", volumes="abc", retiring="c",
                expected=[{"run": "n", "volume": "a", "size": "60MB"}])
    check(site, to_b("x"), "1 move, 44.0 MB")
    check(site, ["z, c -> b"])


def test_partners_are_separated_before_leveling():
    site = Site({"a/p": 19, "b/q": 44, "b/r": 39, "c/x": 24, "c/y": 29}, copy_limit="50MB", volumes="abc",
                retiring="c", apart=[["x", "y"]], tolerance_percent=10)
    applies = [site.run("apply") for _ in range(5)]
    assert lines(applies[0], "Moved")[0] in ["x, c -> a", "y, c -> a"], applies[0]
    assert "No moves" in applies[-1], applies


def test_a_limit_makes_room_before_a_stale_entry_comes_into_force():
    def set_up(**settings):
        return Site({"a/x": 50, "a/y": 30, "b/w": 10, "c/n": 10}, volumes="abc", retiring="c", pinned=["x", "w"],
                    apart=[["n", "w"]], expected=[{"run": "n", "volume": "a", "size": "40MB"}],
                    tolerance_percent=100, **settings)

    check(set_up(), ["n, c -> a", "y, a -> b"])
    check(set_up(copy_limit="100MB"), ["y, a -> b", "n, c -> a"])
    site = set_up(copy_limit="35MB")
    check(site, to_b("y"), "1 move, 10.0 MB")
    check(site, ["n, c -> a"])


def test_only_apply_plans_around_a_lock():
    site = Site({"a/x": 30, "a/y": 20, "a/z": 5}, copy_limit="35MB", retiring="a")
    job = start_job(site.links / "z")
    plan, applied = site.run("plan"), site.run("apply", exit_code=1)
    job.communicate()
    assert plan.startswith("Plan: 1 move\n1.  x ") and lines(plan, "Left for later") == ["2 moves, 25.0 MB"], plan
    assert lines(applied, "Note") == ["z can't move: a job has locked it"], applied
    assert lines(applied, "Moved") == to_b("x") and site.names_on("b") == ["x"], applied
    assert applied.endswith("Left for later: 1 move, 20.0 MB\n"
                            "Not reached: z stays on a, which is retiring: a job has locked it\n"), applied


test_the_work_is_spread_over_two_applies()
test_the_limit_is_exact()
test_retiring()
test_a_run_that_is_larger_than_the_limit()
test_a_run_waits_at_its_stop()
test_applies_end_while_a_run_is_held(is_locked=True)
test_applies_end_while_a_run_is_held(is_locked=False)
test_room_is_made_before_a_volume_is_emptied()
test_partners_are_separated_before_leveling()
test_a_limit_makes_room_before_a_stale_entry_comes_into_force()
test_only_apply_plans_around_a_lock()
