#!/usr/bin/env python3
"""Changes where the config's paths lead while $PROGRAM is at work. It runs in an empty folder."""
import json
import os
import shutil
import signal
import subprocess
import time
from pathlib import Path

TOP = Path("site").absolute()
SIZES = {"x": 300 * 10**6, "y": 30 * 10**6}


def set_up(grace_seconds=0):
    shutil.rmtree(TOP, ignore_errors=True)
    for folder in ["v1", "a/x", "a/y", "b"]:
        (TOP / folder).mkdir(parents=True)
    (TOP / "links").symlink_to("v1")
    for run, size in SIZES.items():
        with open(TOP / "a" / run / "data", "wb") as file:
            file.truncate(size)
        (TOP / "links" / run).symlink_to(TOP / "a" / run)

    volumes = [{"name": name, "path": str(TOP / name), "capacity": "1000MB", "retiring": name == "a"} for name in "ab"]
    Path("site.json").write_text(json.dumps(
        {"links": str(TOP / "links"), "volumes": volumes, "quiet_seconds": 0, "grace_seconds": grace_seconds}))


def start():
    return subprocess.Popen([os.environ["PROGRAM"], "apply", "site.json"],
                            stdout=subprocess.PIPE, stderr=subprocess.PIPE, text=True)


def is_x_switched():
    return os.readlink(TOP / "links/x") == str(TOP / "b/x")


def expect_runs_on(volume):
    for run, size in SIZES.items():
        assert (TOP / "links" / run).resolve() == (TOP / volume / run).resolve()
        assert (TOP / "links" / run / "data").stat().st_size == size


def check(changed, command, is_time):
    process = start()
    while process.poll() is None and not is_time():
        time.sleep(0.001)
    process.send_signal(signal.SIGSTOP)  # The command may take longer than the move.
    try:
        subprocess.run(command, shell=True, cwd=TOP, check=True)
    finally:
        process.send_signal(signal.SIGCONT)
    output, error = process.communicate()
    assert process.returncode == 3 and "Moved" not in output, (process.returncode, output, error)
    assert str(TOP / changed) in error and "no longer leads" in error, error
    expect_runs_on("a")


def expect_work_goes_on():
    if (TOP / "b.old").exists():
        (TOP / "b.old").rename(TOP / "b")
    process = start()
    output, error = process.communicate()
    assert process.returncode == 0 and output.count("Moved") == 2, (output, error)
    expect_runs_on("b")


def test_change_during_a_copy(changed, command):
    set_up()
    check(changed, command, (TOP / "b/.rebalance-incoming").exists)
    expect_work_goes_on()
    assert (TOP / "links/y/late").exists() == ("late" in command)


def test_rename_during_the_grace_period():
    set_up(grace_seconds=2)
    check("b", "mv b b.old", is_x_switched)
    expect_work_goes_on()


def test_empty_folder_is_not_the_new_copy():
    """A real disk may give it the inode of the copy that it replaces."""
    set_up(grace_seconds=2)
    process = start()
    while process.poll() is None and not is_x_switched():
        time.sleep(0.001)
    process.kill()
    process.communicate()
    shutil.rmtree(TOP / "b/x")
    (TOP / "b/x").mkdir()
    process = start()
    assert "both kept" in process.communicate()[1] and process.returncode == 3
    assert (TOP / "a/x/data").stat().st_size == SIZES["x"]


test_change_during_a_copy("b", "mv b b.old")
test_change_during_a_copy("b", "mv b b.old; mkdir b")
test_change_during_a_copy("links", "cp -a v1 v2; ln -sfn v2 links")
test_change_during_a_copy("a", "cp -a a a.new; mv a a.old; mv a.new a; echo output > links/y/late")
test_rename_during_the_grace_period()
test_empty_folder_is_not_the_new_copy()
