"""Builds sites on the real disk for the scripts beside this file, and runs the built program, $PROGRAM, on them."""
import ctypes
import itertools
import json
import os
import shutil
import subprocess
import time
import weakref
from pathlib import Path

MB = 10**6
MIB = 1 << 20

# The example in README.md, in which gfs-18 waits on c.
EXCHANGE = {
    "runs": {"a/gfs-00": 50, "a/gfs-06": 45, "b/gfs-12": 40, "b/gfs-18": 35, "c/reanalysis": 204},
    "volumes": {"a": "100MB", "b": "100MB", "c": "240MB"},
    "pinned": ["reanalysis"],
    "apart": [["gfs-00", "gfs-12"]],
}

site_numbers = itertools.count()


class Site:
    """Each site has a folder of its own, which is removed with this object."""

    def __init__(self, runs={}, volumes="ab", capacity="100MB", retiring=None, **settings):
        """`runs` has each run's size in MB, as in {"a/x": 30}. `volumes` are names, or a capacity for each name."""
        self.top = Path(f"site-{next(site_numbers)}").absolute()
        weakref.finalize(self, shutil.rmtree, self.top, ignore_errors=True)
        self.links = self.top / "links"
        capacities = volumes if isinstance(volumes, dict) else dict.fromkeys(volumes, capacity)
        for folder in ["links", *capacities]:
            (self.top / folder).mkdir(parents=True)
        for path, size in runs.items():
            os.truncate(self.add_run(path, {"data": b""}) / "data", size * MB)

        self.config = {
            "links": str(self.links), "quiet_seconds": 0, "grace_seconds": 0,
            "volumes": [{"name": name, "path": str(self.top / name), "capacity": str(size), "retiring": name == retiring}
                        for name, size in capacities.items()],
        } | settings

    def add_run(self, path, files):
        run = self.top / path
        run.mkdir()
        for file, contents in files.items():
            (run / file).write_bytes(contents)
        (self.links / run.name).symlink_to(run)
        return run

    def shell(self, command):
        subprocess.run(command, shell=True, cwd=self.top, check=True)

    def names_on(self, volume):
        return sorted(os.listdir(self.top / volume))

    def names(self):
        return sorted(name for volume in self.config["volumes"] for name in self.names_on(volume["name"]))

    def start(self, command="apply", as_owner=False, stdout=subprocess.PIPE, stderr=subprocess.PIPE):
        """Starts a command, with `config` as it is now."""
        (self.top / "site.json").write_text(json.dumps(self.config))
        return subprocess.Popen([os.environ["PROGRAM"], command, self.top / "site.json"], stdout=stdout, stderr=stderr,
                                text=True, preexec_fn=obey_modes if as_owner else None)

    def run(self, command, exit_code=0, as_owner=False):
        """Runs a command, which has to end with that code. Returns its output."""
        process = self.start(command, as_owner)
        output, error = process.communicate()
        assert process.returncode == exit_code, (command, process.returncode, output, error)
        return output

    def wait_for_switch(self, process, path):
        """Waits until the link of the run at `path` leads elsewhere."""
        run = self.top / path
        wait_until(process, lambda: os.readlink(self.links / run.name) != str(run))


def wait_until(process, is_time):
    while process.poll() is None and not is_time():
        time.sleep(0.001)


def obey_modes():
    """Gives up root's right to ignore modes, so that they bind the program as they do a run's owner."""
    drop_from_bounding_set, dac_override, dac_read_search = 24, 1, 2
    for capability in [dac_override, dac_read_search]:
        ctypes.CDLL(None).prctl(drop_from_bounding_set, capability, 0, 0, 0)


def start_job(folder, kind="-s", then="true"):
    """Starts a job as README.md shows. It has its lock on return, and runs `then` once its input ends."""
    job = subprocess.Popen(["flock", kind, ".", "sh", "-c", f"echo ready && cat && {then}"], cwd=folder,
                           stdin=subprocess.PIPE, stdout=subprocess.PIPE, text=True)
    assert job.stdout.readline() == "ready\n"
    return job


def lines(output, label):
    """What follows that label on each line that has it."""
    return [line.removeprefix(f"{label}: ") for line in output.splitlines() if line.startswith(f"{label}: ")]


def row(output, volume):
    """The volume's row of the table, with single spaces."""
    return next(" ".join(line.split()) for line in output.splitlines() if line.startswith(f"{volume} "))
