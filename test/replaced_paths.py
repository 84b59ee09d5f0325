#!/usr/bin/env python3
"""Changes where the config's paths lead while $PROGRAM is at work. It runs in an empty folder."""
import os
import shutil
import signal

from sites import MB, Site, lines, row, wait_until

SIZES = {"x": 300, "y": 30}


def set_up(**settings):
    site = Site({f"a/{run}": size for run, size in SIZES.items()}, capacity="1000MB", retiring="a", **settings)
    site.shell("mv links v1; ln -s v1 links")
    return site


def expect_runs_on(site, volume):
    for run, size in SIZES.items():
        assert (site.links / run).resolve() == (site.top / volume / run).resolve()
        assert (site.links / run / "data").stat().st_size == size * MB


def expect_change_stops(site, process, changed, command):
    """The shell `command` changes where the path `changed` leads."""
    process.send_signal(signal.SIGSTOP)  # The command may take longer than the move.
    try:
        site.shell(command)
    finally:
        process.send_signal(signal.SIGCONT)
    output, error = process.communicate()
    assert process.returncode == 3 and "Moved" not in output, (process.returncode, output, error)
    assert str(site.top / changed) in error and "no longer leads" in error, error


def expect_next_apply_moves_both(site):
    expect_runs_on(site, "a")
    if (site.top / "b.old").exists():
        (site.top / "b.old").rename(site.top / "b")
    output = site.run("apply")
    assert output.count("Moved") == 2, output
    expect_runs_on(site, "b")


def test_change_during_a_copy(changed, command):
    site = set_up()
    process = site.start()
    wait_until(process, (site.top / "b/.rebalance-incoming").exists)
    expect_change_stops(site, process, changed, command)
    expect_next_apply_moves_both(site)
    assert (site.links / "y/late").exists() == ("late" in command)


def test_rename_during_the_grace_period():
    site = set_up(grace_seconds=2)
    process = site.start()
    site.wait_for_switch(process, "a/x")
    expect_change_stops(site, process, "b", "mv b b.old")
    expect_next_apply_moves_both(site)


def with_b_behind_a_link(**settings):
    site = Site({"a/x": 30}, retiring="a", **settings)
    site.shell("ln -s b current")
    site.config["volumes"][1]["path"] = f"{site.top}/current/"
    return site


def test_new_link_keeps_the_spelling_and_lost_and_found_is_ignored():
    site = with_b_behind_a_link()
    site.shell("mkdir a/lost+found; echo 1 > a/lost+found/file")
    output = site.run("apply")
    assert lines(output, "Moved") == ["x, a -> b"] and row(output, "a").endswith("MB 0 B 0.0%"), output
    assert os.readlink(site.links / "x") == f"{site.top}/current/x"
    assert site.names_on("a/lost+found") == ["file"]


def test_same_folder_in_a_new_place_is_a_change():
    site = with_b_behind_a_link(grace_seconds=2)
    process = site.start()
    site.wait_for_switch(process, "a/x")
    expect_change_stops(site, process, "current", "mv b b2; ln -sfn b2 current")
    assert site.names_on("a") == site.names_on("b2") == ["x"]
    assert (site.links / "x").resolve() == (site.top / "b2/x").resolve()
    assert site.run("apply").startswith("Tidying up after an interrupted move.\nMoved: x, a -> b\n")


def test_empty_folder_is_not_the_new_copy():
    """A real disk may give it the inode of the copy that it replaces."""
    site = set_up(grace_seconds=2)
    process = site.start()
    site.wait_for_switch(process, "a/x")
    process.kill()
    process.communicate()
    shutil.rmtree(site.top / "b/x")
    (site.top / "b/x").mkdir()
    process = site.start()
    assert "both kept" in process.communicate()[1] and process.returncode == 3
    assert (site.top / "a/x/data").stat().st_size == SIZES["x"] * MB


test_change_during_a_copy("b", "mv b b.old")
test_change_during_a_copy("b", "mv b b.old; mkdir b")
test_change_during_a_copy("links", "cp -a v1 v2; ln -sfn v2 links")
test_change_during_a_copy("a", "cp -a a a.new; mv a a.old; mv a.new a; echo output > links/y/late")
test_rename_during_the_grace_period()
test_new_link_keeps_the_spelling_and_lost_and_found_is_ignored()
test_same_folder_in_a_new_place_is_a_change()
test_empty_folder_is_not_the_new_copy()
