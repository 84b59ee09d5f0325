# Notes

## Rules that must always hold
1. No move, even to a temporary stop, takes a volume past its allowance or takes room that's kept for an
   expected run. Both copies of the run that is moving count.
2. Runs that must stay apart are never brought onto one volume, even for a moment, and even if one of them is
   only expected there.
3. Every run's public link leads to a complete copy at all times, even after a crash or a power cut.
4. A run never moves if it's pinned or expected, or has received a file within `quiet_seconds`.
5. Nothing is moved onto a retiring volume, even as a temporary stop that would help to empty it.
6. No output is lost. A copy is only removed if nobody has changed it since the two were compared, and the
   run's public link, followed from the path in the config, has just been found to lead to the other one.
7. A run's copy is never removed under a lock that a job on this machine took before that copy's grace
   period ended.
8. The exit code is never 0 if, at the end, two partners' links lead to separate folders on one volume, or a
   volume lacks room that it should keep. Both are always reported when the exit code is 1.
9. Every move that `apply` makes is reported, unless it's killed outright or its output can't be written.
10. One `apply` never copies more than `copy_limit`.
11. Asking for a plan changes nothing on disk.

## Other rules
These are the ones that neither SPEC.md nor README.md gives.

### The config
- The volumes and the folder of links can't be inside one another.
- A name in `pinned` or `apart` that isn't a run's, but leads from the links onto a volume, also stands for any
  run that it leads into. One that matches nothing is only a warning, since runs expire. Another link's name
  only stands for an expected run once it leads to something.
- Two names in `apart` that lead to the same folder, or one into the other, are no conflict. Separate folders
  inside one top folder are, even inside a run. A link to a file counts as one to a folder.
- In `expected`, a name that no run could have, such as one of only white space or with a NUL, is a mistake.
  So are entries that add up to more than 1 EiB on a volume, which is the most that one can hold.

### Measuring
- A size is the files' lengths in whole blocks of 4 KiB, plus a block for each folder and link. Holes count,
  since a copy fills them in. A file with several names in one run counts once.
- Whatever else is on a volume counts toward its load, and never moves. A retiring volume that still holds
  any, even an empty file, isn't empty. `lost+found` is ignored.
- Names that begin with `.rebalance-`, among the links or at the top of a volume, are the program's. Of those
  that it makes, only the lock file outlasts an `apply`. Any other counts toward the load.
- A gap of exactly the tolerance is level.
- A volume that's empty at the start, though a run's link leads to it, is taken to be unmounted, and stops the
  work. An empty one with an unfinished move stops `apply` too.

### What holds a run back
- A folder with no link keeps the run of that name, and that run's partners, off its volume. For a renamed or
  nested partner, so does a folder with the same path on another volume.
- A run stays where it is if it holds a mount, a pipe, a socket, a device or a relative link that leads out of
  it. It also stays if a link on a volume or among the links leads into it without going through its public
  link, or climbs out of it by `..`. `latest -> gfs-06` is fine.
- A change time in the future keeps a run from being quiet, unless `quiet_seconds` is 0. A modification time
  that's more than `quiet_seconds` ahead doesn't.
- A run that's open for writing, or that changes during its move, is left for the next `apply`. Writers and
  locks are looked for before the copy, before the switch, after the grace period, and when tidying.
- `apply` never waits for a job's lock, and keeps a job waiting for only a moment. On a disk that has no
  locks, a run moves once it's quiet.

### Planning and reporting
- An exchange, or a move that overshoots, is only made if it closes a gap or narrows it by half the tolerance.
  A volume that's above its allowance is relieved whatever the tolerance.
- Making even part of the kept room comes before emptying a retiring volume. What has to be freed includes any
  load above the allowance, which also gets its own "Not reached" line. A run that has reached its size isn't
  named among those that room is kept for.
- An entry's link is judged at every measurement, so an entry may go stale or come into force during an
  `apply`. A link to a folder off the volumes makes it stale. One to a file or to nothing doesn't.
- A plan that moves a stale entry's run to its volume counts the entry from then on, so that volume is never
  the run's temporary stop. If that plan misses the goal, one that brings no entry into force is used, if it
  does better and leaves no more on retiring volumes.
- No volume or run gets the same kind of "Not reached" line twice. Room that's lacking both now and after the
  whole plan is given as it is now.

### Under a copy limit
- Urgent moves come first even if the whole plan fits. One that would spoil others of its own kind isn't made
  just because it could be made at once.
- A run that's found locked or open for writing before its copy costs nothing, and nor does tidying up.
- A run that's larger than the limit gets no note if it's pinned or expected.
- If the usual plans would undo each other for ever, both commands search for a plan with fewer moves. If that
  would too, they stop once the circle is reached, and report the goal as out of reach.

### Moving
- A new link holds the volume's path as the config spells it.
- If a write or a lock reaches only the old copy just after the switch, the link is switched back. If both
  copies are changed or locked, the old one has lost files, or this is found after a crash, both are kept and
  `apply` stops with 3.
- If someone points a link back at the old copy during a move, that copy is kept.
- The new copy is known by the inode of its top folder. If another folder has taken its place, even a copy of
  it, or if it has been emptied, both are kept and `apply` stops with 3.
- A move gets its "Moved" line from the `apply` that finishes it, even by tidying up after another, and even
  if removing the old copy then fails. One that ends with both copies kept gets only that error.
- After a signal, a move that's been switched waits out its grace period and is finished. Its "Moved" line
  then waits 5 s for a reader.
- If a path in the config changes during an `apply`, a move that's on record is left for the next one, with
  both its copies. A path that reaches the same folder in a new place has changed too.
- A link that then leads nowhere is only switched back if the original has lost no file. After a crash, the
  original has to be unchanged. A new folder of links is never written to.

### Failures
- A file that can't be read, a copy that fails verification, or an owner, ACL or user attribute that can't be
  kept stops the work with 3. Pin that run to go on without it. A folder that can't be read stops it even
  then, since the volume can't be measured.
- A disk that fills up sooner than it said, as under a quota, gets no more than it took for the rest of that
  `apply`. A refused attribute only counts as that if, with the run's contents copied, the disk shows no room
  for the attribute.
- If a copy is given up, and what stopped it has gone once it's removed, that `apply` doesn't send that run to
  that volume again. The copy may itself have taken the room.
- `apply` stops if the runs are back where they have been, and its plan is the same as it was then. That can
  happen where volumes share a disk.
- On a volume with no `flock`, an `apply` that has another folder of links isn't kept out. The folder of links
  needs `flock` or locks on ranges of bytes, or else `apply` stops with 3.
