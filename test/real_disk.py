#!/usr/bin/env python3
"""Tries the built program, $PROGRAM, on what a fake disk can't show. It runs in an empty folder."""
import errno
import fcntl
import itertools
import os
import random
import signal
import struct
import subprocess
import tempfile
import threading
import time
from multiprocessing.pool import ThreadPool

from sites import MIB, Site, lines, start_job


def describe(top):
    """All that a copy has to keep."""
    found = {}
    for path in [top, *top.rglob("*")]:
        info = path.lstat()
        if path.is_symlink():
            contents = os.readlink(path)
        else:
            attributes = {name: os.getxattr(path, name) for name in os.listxattr(path)}
            contents = (attributes, path.is_file() and (info.st_nlink, path.read_bytes()))
        found[path.relative_to(top)] = (info.st_mode, info.st_uid, info.st_gid, info.st_mtime_ns, contents)
    return found


def acl_for(user):
    entries = [(1, 7, -1), (2, 5, user), (4, 5, -1), (16, 5, -1), (32, 0, -1)]
    return struct.pack("<I", 2) + b"".join(struct.pack("<HHi", *entry) for entry in entries)


def test_details_are_kept():
    site = Site(capacity=9 * MIB, retiring="a")
    name = os.fsdecode(b"odd \xff\nname")
    run = site.add_run(f"a/{name}", {"wind": os.urandom(MIB + 1), name: b""})
    (run / "out").mkdir()
    os.link(run / "wind", run / "out/same")
    (run / "out/up").symlink_to("../wind")
    (run / "tables").symlink_to("/usr/./share")
    try:
        os.setxattr(run / "wind", "user.model", b"gfs")
        os.setxattr(run / "wind", "system.posix_acl_access", acl_for(1234))
        os.setxattr(run / "out", "system.posix_acl_access", acl_for(1234))
        os.setxattr(site.top / "b", "system.posix_acl_default", acl_for(4321))  # It mustn't be inherited.
    except OSError:
        print("This disk has no extended attributes, so they weren't tried.")
    for path, mode in [(run / "wind", 0o440), (run / "out", 0o2550), (run, 0o555)]:
        path.chmod(mode)

    before = describe(run)
    site.run("apply", as_owner=True)
    moved = site.top / "b" / name
    assert (site.links / name).resolve() == moved.resolve() and not run.exists()
    assert describe(moved) == before
    for folder in [moved, moved / "out"]:
        folder.chmod(0o700)  # So that the test's folder can be removed.


def test_every_mix_of_mode_and_attributes(as_owner):
    site = Site(capacity=MIB, retiring="a")
    run = site.add_run("a/x", {})
    values = {"user.model": b"gfs", "system.posix_acl_access": acl_for(12), "system.posix_acl_default": acl_for(34)}
    subsets = [names for count in range(4) for names in itertools.combinations(values, count)]
    for n, (is_folder, mode, names) in enumerate(itertools.product([False, True], [0o500, 0o750, 0o6555], subsets)):
        path = run / str(n)
        path.mkdir() if is_folder else path.touch()
        for name in names:
            try:
                os.setxattr(path, name, values[name])
            except OSError as error:  # A file can't have a default ACL, and some disks have no attributes.
                assert error.errno in [errno.EACCES, errno.ENOTSUP]
        path.chmod(mode)

    before = describe(run)
    site.run("apply", as_owner=as_owner)
    assert describe(site.top / "b/x") == before


def test_late_attribute_is_kept(path, name):
    site = Site(capacity=MIB, retiring="a", grace_seconds=3)
    run = site.add_run("a/x", {"wind": b"1"})
    (run / "out").mkdir()
    try:
        os.setxattr(run / path, "user.model", b"gfs")
    except OSError:
        return  # This disk has no extended attributes.

    process = site.start()
    site.wait_for_switch(process, run)
    os.setxattr(run / path, name, b"late")
    process.communicate()
    assert process.returncode == 1 and os.getxattr(site.links / "x" / path, name) == b"late"


def takes_large_attribute(path):
    try:
        os.setxattr(path, "user.history", bytes(8000))
    except OSError:
        return False
    return True


def test_refused_attribute_stops_the_work():
    site = Site(capacity=10 * MIB, pinned=["p", "q"])
    with tempfile.TemporaryDirectory(dir="/dev/shm" if os.access("/dev/shm", os.W_OK) else None) as other_disk:
        (site.top / "a").rmdir()
        (site.top / "a").symlink_to(other_disk)
        for path, size in [("a/x", 2), ("a/p", 4), ("b/q", 3)]:
            site.add_run(path, {"wind": bytes(size * MIB)})
        if not takes_large_attribute(site.links / "x/wind") or takes_large_attribute(site.links / "q/wind"):
            print("These disks take the same attributes, so a refusal wasn't tried.")
            return

        process = site.start(stderr=subprocess.PIPE)
        output, error = process.communicate()
        assert process.returncode == 3 and "a/x/wind" in error, (output, error)
        assert (site.links / "x/wind").stat().st_size == 2 * MIB and site.names_on("b") == ["q"]


def test_open_file_holds_a_run():
    site = Site(capacity=MIB, retiring="a")
    run = site.add_run("a/x", {"log": b"step 1"})
    with open(run / "log", "a"):
        assert "it's being written to" in site.run("apply", exit_code=1)
    site.run("apply")


def test_delivery_with_old_times_holds_a_run():
    site = Site(capacity=MIB, retiring="a", quiet_seconds=600)
    site.shell("mkdir x; echo 1 > x/wind; touch -d '1 hour ago' x/wind x; cp -a x a/; ln -s $PWD/a/x links/")
    for command in ["plan", "apply"]:
        output = site.run(command, exit_code=1)
        assert "Not reached: x stays on a, which is retiring: it was written to recently" in output
    assert site.names_on("b") == []


def test_own_changes_hold_no_run():
    """The site is README.md's, in which z moves twice. Here x shares a file with it."""
    site = Site(volumes={"a": 10 * MIB, "b": 10 * MIB, "c": 24 * MIB}, pinned=["p"], quiet_seconds=3)
    for path, tenths in [("a/w", 50), ("a/x", 45), ("b/y", 40), ("b/z", 35), ("c/p", 204)]:
        site.add_run(path, {"wind": bytes(tenths * MIB // 10), "grid": b""})
    os.link(site.links / "z/grid", site.links / "x/shared")
    time.sleep(4)
    assert "Moved: z, b -> c\nMoved: x, a -> b\nMoved: z, c -> a\n" in site.run("apply")


def test_lock_holds_a_run(kind):
    site = Site(capacity=MIB, retiring="a")
    site.add_run("a/x", {"wind": b"1"})
    site.add_run("a/y", {"wind": b"2"})
    job = start_job(site.links / "x", kind, then="cat wind")
    assert "Not reached: x stays on a, which is retiring: a job has locked it" in site.run("apply", exit_code=1)
    assert [site.names_on(volume) for volume in "ab"] == [["x"], ["y"]]
    assert job.communicate()[0] == "1"
    site.run("apply")


def test_late_lock_keeps_its_copy(is_new_copy_locked):
    site = Site(capacity=MIB, retiring="a", grace_seconds=3)
    run = site.add_run("a/x", {"wind": b"1"})
    process = site.start(stderr=subprocess.STDOUT)
    site.wait_for_switch(process, run)
    folders = [run, site.links / "x"] if is_new_copy_locked else [run]
    jobs = [start_job(folder, then="cat wind") for folder in folders]
    assert "locked" in process.communicate()[0]
    assert all(job.communicate()[0] == "1" for job in jobs)
    if is_new_copy_locked:
        assert process.returncode == 3 and site.names() == ["x", "x"]
    else:
        assert process.returncode == 1 and site.names() == ["x"] and os.readlink(site.links / "x") == str(run)


def test_move_is_reported_after_signal(number):
    site = Site(capacity=MIB, retiring="a", grace_seconds=3)
    run = site.add_run("a/x", {"wind": b"1", "rain": b"2"})
    site.add_run("a/y", {"wind": b"1"})
    process = site.start(stderr=subprocess.STDOUT)
    site.wait_for_switch(process, run)
    process.send_signal(number)
    output = process.communicate()[0]
    assert process.returncode == -number and output.endswith("a -> b\nMoved: x, a -> b\n"), output
    assert [site.names_on(volume) for volume in "ab"] == [["y"], ["x"]]


def test_signal_ends_an_apply_that_nobody_reads():
    site = Site(capacity=MIB, retiring="a", grace_seconds=3)
    run = site.add_run("a/x", {"wind": b"1"})
    reader, writer = os.pipe()
    size = fcntl.fcntl(writer, fcntl.F_SETPIPE_SZ, 4096)
    process = site.start(stdout=writer, stderr=subprocess.DEVNULL)
    site.wait_for_switch(process, run)
    os.read(reader, size)
    os.write(writer, bytes(size))
    process.terminate()
    assert process.wait(timeout=60) == -signal.SIGTERM and site.names() == ["x"]


def test_killed_move_is_finished_with_the_volumes_in_another_order():
    site = Site({"a/x": 30}, retiring="a", grace_seconds=2)
    process = site.start()
    site.wait_for_switch(process, "a/x")
    process.kill()
    process.communicate()
    notes = lines(site.run("plan", exit_code=1), "Note")
    assert "a move is under way or was interrupted, so this plan may be out of date" in notes, notes
    assert site.names() == ["x", "x"]

    site.config["volumes"].reverse()
    assert site.run("apply").startswith("Tidying up after an interrupted move.\nMoved: x, a -> b\n")
    assert site.names_on("a") == []


def test_reader_never_misses_despite_kills():
    site = Site(volumes="abc", capacity=99 * MIB, retiring="a", grace_seconds=1)
    contents = {f"r{n}": os.urandom(16 * MIB) for n in range(4)}
    for name, data in contents.items():
        site.add_run(f"a/{name}", {"data": data})

    is_done, problems = threading.Event(), []

    def keep_reading():
        while not is_done.is_set():
            for name, data in contents.items():
                try:
                    if (site.links / name / "data").read_bytes() != data:
                        problems.append(f"{name} was incomplete")
                except OSError as error:
                    problems.append(error)

    reader = threading.Thread(target=keep_reading)
    reader.start()
    try:
        for delay in [0.01, 0.02, 0.03, 0.05, 0.1, 0.5, 1.02, 1.05]:
            process = site.start()
            time.sleep(delay)
            process.send_signal(signal.SIGKILL)
            process.communicate()
        site.run("apply")
    finally:
        is_done.set()
        reader.join()

    assert not problems, problems
    assert site.names() == sorted(contents) and not site.names_on("a")


def test_many_runs():
    """Eight volumes are about 87% full with 400 runs, and one of them has to be emptied."""
    rng = random.Random(1)
    files = {f"r{n}": {f"f{i}": b"x" for i in range(rng.randint(3, 13))} for n in range(400)}
    capacity = sum(len(run) + 1 for run in files.values()) * 4096 * 100 // (7 * 99)
    site = Site(volumes={f"v{n}": capacity for n in range(8)}, retiring="v0",
                apart=[[f"r{n}", f"r{n + 1}"] for n in range(0, 200, 2)])
    for n, (name, run) in enumerate(files.items()):
        site.add_run(f"v{n % 8}/{name}", run)

    site.run("apply")
    assert site.names() == sorted(files) and not site.names_on("v0")
    for name, run in files.items():
        assert sorted(os.listdir(site.links / name)) == sorted(run)
    for n in range(0, 200, 2):
        assert (site.links / f"r{n}").resolve().parent != (site.links / f"r{n + 1}").resolve().parent


# The program would inherit it if one of these were ignored, as in a background job.
signal.signal(signal.SIGINT, signal.default_int_handler)
signal.signal(signal.SIGHUP, signal.SIG_DFL)

test_details_are_kept()
test_every_mix_of_mode_and_attributes(as_owner=False)
test_every_mix_of_mode_and_attributes(as_owner=True)
with ThreadPool(6) as pool:
    pool.starmap(test_late_attribute_is_kept, itertools.product(["", "out", "wind"], ["user.keep", "user.model"]))
    pool.map(test_lock_holds_a_run, ["-s", "-x"])
    pool.map(test_late_lock_keeps_its_copy, [False, True])
    pool.map(test_move_is_reported_after_signal, [signal.SIGINT, signal.SIGTERM, signal.SIGHUP])
test_signal_ends_an_apply_that_nobody_reads()
test_refused_attribute_stops_the_work()
test_open_file_holds_a_run()
test_delivery_with_old_times_holds_a_run()
test_own_changes_hold_no_run()
test_killed_move_is_finished_with_the_volumes_in_another_order()
test_reader_never_misses_despite_kills()
test_many_runs()
