#!/usr/bin/env python3
"""Tries the built program, $PROGRAM, on sites with a copy limit. It runs in an empty folder."""
import fcntl
import json
import os
import shutil
import subprocess
from pathlib import Path

TOP = Path("site").absolute()
FOUR = {f"a/r{n}": 10 for n in range(4)}
THREE = {f"a/r{n}": 10 for n in range(3)}
THREE_VOLUMES = dict.fromkeys("abc", "100MB")


def set_up(runs, limit, capacities={"a": "100MB", "b": "100MB"}, retiring=None, **settings):
    """`runs` has each run's size in MB."""
    shutil.rmtree(TOP, ignore_errors=True)
    for folder in ["links", *capacities]:
        (TOP / folder).mkdir(parents=True)
    for path, size in runs.items():
        (TOP / path).mkdir()
        with open(TOP / path / "data", "wb") as file:
            file.truncate(size * 10**6)
        (TOP / "links" / Path(path).name).symlink_to(TOP / path)

    config = {
        "links": str(TOP / "links"), "copy_limit": limit, "quiet_seconds": 0, "grace_seconds": 0,
        "volumes": [{"name": name, "path": str(TOP / name), "capacity": capacity, "retiring": name == retiring}
                    for name, capacity in capacities.items()],
    }
    Path("site.json").write_text(json.dumps(config | settings))


def run(command):
    return subprocess.run([os.environ["PROGRAM"], command, "site.json"], capture_output=True, text=True)


def check(moves, later=None, not_reached=None, exit_code=0):
    """Runs plan and then apply, which have to agree. Returns the plan."""
    plan, applied = run("plan"), run("apply")
    assert lines(applied.stdout, "Moved") == moves, applied
    for result in [plan, applied]:
        assert result.returncode == exit_code, result
        assert sum(line[:1].isdigit() for line in result.stdout.splitlines()) == len(moves), result
        assert lines(result.stdout, "Left for later") == ([later] if later else []), result
        assert lines(result.stdout, "Not reached") == ([not_reached] if not_reached else []), result
    assert plan.stdout.count("temporary stop") == applied.stdout.count("temporary stop")
    assert lines(plan.stdout, "Note") == lines(applied.stdout, "Note")
    return plan.stdout


def lines(output, label):
    return [line.removeprefix(f"{label}: ") for line in output.splitlines() if line.startswith(f"{label}: ")]


def after(output, volume):
    return next(" ".join(line.split()[-3:-1]) for line in output.splitlines() if line.startswith(f"{volume} "))


def to_b(*runs):
    return [f"{run}, a -> b" for run in runs]


def test_the_work_is_spread_over_two_applies():
    set_up(FOUR, "15MB")
    plan = check(to_b("r0"), "1 move, 10.0 MB")
    assert (after(plan, "a"), after(plan, "b")) == ("30.0 MB", "10.0 MB")
    check(to_b("r1"))


def test_the_limit_is_exact():
    set_up(FOUR, "20013056")
    check(to_b("r0", "r1"))
    set_up(FOUR, "20013055")
    check(to_b("r0"), "1 move, 10.0 MB")
    for limit in ["0", "soon"]:
        set_up(FOUR, limit)
        check([], exit_code=2)
        assert os.listdir(TOP / "b") == []


def test_retiring():
    set_up(THREE, "25MB", retiring="a")
    check(to_b("r0", "r1"), "1 move, 10.0 MB")
    set_up(THREE | {"a/p": 10}, "25MB", retiring="a", pinned=["p"])
    check(to_b("r0", "r1"), "1 move, 10.0 MB", "p stays on a, which is retiring: it's pinned", 1)


def test_a_run_that_is_larger_than_the_limit():
    why = "it's larger than the copy limit"
    set_up({"a/x": 30, "a/y": 10}, "20MB", retiring="a")
    plan = check(to_b("y"), None, f"x stays on a, which is retiring: {why}", 1)
    assert lines(plan, "Note") == [f"x can't move: {why}"]

    set_up(THREE | {"a/x": 30}, "25MB")
    check(to_b("r0", "r1"), "1 move, 10.0 MB")
    check(to_b("r2"))
    assert os.listdir(TOP / "a") == ["x"]


def test_a_run_waits_at_its_stop():
    runs = {"a/gfs-00": 50, "a/gfs-06": 45, "b/gfs-12": 40, "b/gfs-18": 35, "c/reanalysis": 204}
    set_up(runs, "60MB", {"a": "100MB", "b": "100MB", "c": "240MB"},
           pinned=["reanalysis"], apart=[["gfs-00", "gfs-12"]])
    assert "b -> c  temporary stop" in check(["gfs-18, b -> c"], "2 moves, 80.0 MB")
    check(["gfs-06, a -> b"], "1 move, 35.0 MB")
    check(["gfs-18, c -> a"])


def test_applies_end_while_a_run_is_held(is_locked):
    set_up({"a/p": 15, "a/q": 20, "b/big": 45, "b/held": 10}, "50MB")
    if is_locked:
        job = os.open(TOP / "b/held", os.O_RDONLY)
        fcntl.flock(job, fcntl.LOCK_SH)
    else:
        job = os.open(TOP / "b/held/data", os.O_WRONLY)
    for _ in range(3):
        assert run("apply").returncode == 0
    last = run("apply")
    assert last.returncode == 0 and "Moved" not in last.stdout and "Left for later" not in last.stdout, last
    assert os.listdir(TOP / "a") == ["big"] and "can't move" not in run("plan").stdout
    os.close(job)


def test_room_is_made_before_a_volume_is_emptied():
    set_up({"a/x": 34, "a/y": 19, "c/z": 44}, "50MB", THREE_VOLUMES, retiring="c",
           expected=[{"run": "n", "volume": "a", "size": "60MB"}])
    check(to_b("x"), "1 move, 44.0 MB")
    check(["z, c -> b"])


def test_partners_are_separated_before_leveling():
    set_up({"a/p": 19, "b/q": 44, "b/r": 39, "c/x": 24, "c/y": 29}, "50MB", THREE_VOLUMES, retiring="c",
           apart=[["x", "y"]], tolerance_percent=10)
    applies = [run("apply") for _ in range(5)]
    assert lines(applies[0].stdout, "Moved")[0] in ["x, c -> a", "y, c -> a"], applies[0]
    assert all(result.returncode == 0 for result in applies) and "No moves" in applies[-1].stdout, applies


test_the_work_is_spread_over_two_applies()
test_the_limit_is_exact()
test_retiring()
test_a_run_that_is_larger_than_the_limit()
test_a_run_waits_at_its_stop()
test_applies_end_while_a_run_is_held(is_locked=True)
test_applies_end_while_a_run_is_held(is_locked=False)
test_room_is_made_before_a_volume_is_emptied()
test_partners_are_separated_before_leveling()
