# Notes

## Open questions
- Under a copy limit, an urgent move that can be made at once goes first, as the ticket says. But it may take
  the last gap that other moves needed, and then a goal that an unlimited `apply` would reach is lost for good.
  That's usually levelness, but it can be kept room or emptying a volume. It happened on 1 in 2,500 drawn
  small sites, and 1 in 100 very tight ones. Should a less urgent move go first where that saves the goal?

## Rules that must always hold
1. No step takes a volume past its allowance, counting both copies of the run that is moving.
2. Runs that must stay apart are never brought onto one volume, even for a moment.
3. Every run's public link leads to a complete copy at all times, even after a crash or a power cut.
4. A pinned run never moves, and nothing is moved onto a retiring volume.
5. No output is lost: a copy is removed only if the link leads to the other one, and nobody has
   changed it since the two were compared.
6. Asking for a plan changes nothing on disk.
7. A run's copy is never removed under a lock that a job on this machine took before that copy's grace
   period ended.
8. `apply` never exits with 0 while two partners' links lead to separate folders on one volume.
9. Every move that `apply` makes is reported, unless it's killed outright or its output can't be
   written.
10. No move, even to a temporary stop, takes room that's kept for an expected run.
11. An expected run never moves, and no run that must stay apart from it is ever brought onto its volume.
12. The exit code is only 0 if, at the end, every volume has all the room that it should keep.
13. One `apply` never copies more than `copy_limit`.
14. An original is only removed once the run's public link, followed from the path in the config, has just
    been found to lead to the new copy.
15. A run that received a file within `quiet_seconds` doesn't move.
16. Partners that still share a volume, and kept room that's still lacking, are always reported when the
    exit code is 1.

## Other rules
- A retiring volume is never a temporary stop, so a few tight layouts that could be emptied that way
  are not.
- A volume's allowance is its capacity, or what it holds plus its disk's free space if that is less.
- Levelness compares shares of the allowances, with kept room as load. Retiring volumes don't count.
- Partners that already share a volume are separated before anything else, if that's possible.
  Otherwise that is reported, and the rest of the work goes on.
- If the goal is out of reach, the program does the part that it can, and says what is left.
- A folder is only a run if it's at the top of a volume, and has its link's name. Any other never moves,
  unless it's inside a run. If its link is named in `apart`, it's a partner like a pinned run.
- Two names in `apart` that lead to the same folder, or one into the other, are no conflict. Separate
  folders inside one top folder are, even inside a run. A link to a file counts as one to a folder.
- A reader doesn't hold a run back, and the machine's processes aren't searched. A job holds one back
  by a `flock` lock, shared or exclusive, on the run's top folder. A lock below that means nothing.
- A locked copy is treated as one that has a file open for writing: before the copy, before the switch,
  after the grace period, and when tidying. The reason that's printed has the word "locked".
- `apply` never waits for a job's lock, and keeps a job waiting for only a moment. `plan` doesn't look
  for locks.
- Under a copy limit, `apply` looks at every run that could move before each plan. One that's then locked or
  open for writing is planned around and reported like a pinned one, even if its turn wouldn't have come.
- The volumes may be network disks. Where the system can't tell whether a run is open for writing, or
  the disk has no locks, the run moves once it's quiet.
- On a volume with no `flock`, an `apply` that has another folder of links isn't kept out. The folder of
  links needs `flock` or locks on ranges of bytes, or else `apply` stops with 3.
- Room is only kept for output that's in `expected`. A copy may take the rest of an allowance, and is
  given up at the next measurement if other output has arrived.
- Making even part of the kept room comes before emptying a retiring volume. What has to be freed includes
  any load above the allowance, which also gets its own "Not reached" line. A run that has reached its
  size isn't named among those that room is kept for.
- An entry's link is judged at every measurement, so an entry may go stale or come into force during an
  `apply`. A link to a folder off the volumes makes it stale. One to a file or to nothing doesn't.
- An entry is in force once its run is on its volume, whoever moved it there. So a plan that moves a
  stale entry's run there counts the entry from then on, and that volume is never its temporary stop.
  If that plan misses the goal, one that brings no entry into force is used, if it does better and leaves no
  more on retiring volumes.
- In `apart`, another link's name only stands for an expected run once it leads to something.
- In `expected`, a name of only white space or with a NUL is a mistake too. So are entries that add up to
  more than 1 EiB on a volume, which is the most that one can hold.
- `apply` stops before the first move that would pass `copy_limit`, though a later one may be smaller.
  Each copy that it begins counts at its run's full size, as last measured, even if it's given up. A run
  that's found locked or open for writing before its copy costs nothing, and nor does tidying up.
- Under a limit, even one that the whole plan fits, the moves that separate partners come first, then those
  that make kept room, and then the rest. A move only goes earlier if more urgent ones need it. An urgent
  move that would spoil others of its own kind isn't made just because it could be made at once.
- A run that's larger than `copy_limit` can't move. It gets a note, unless it's pinned or expected.
- Work that's left for later gets a "Not reached" line just if it's separating partners or making kept room,
  whatever else isn't reached. No volume or run gets the same kind of line twice. Room that's lacking both
  now and after the whole plan is given as it is now.
- No plan is saved, so the next `apply` may choose other moves than those that were left for later. If
  the usual plans would undo each other for ever, both commands search for a plan with fewer moves. If
  that would too, they stop once the circle is reached, and report the goal as out of reach.
- Verifying reads after a sync, and needn't read from the disk itself.
- A volume needs no marker file.
- A size is the files' lengths in whole blocks of 4 KiB, plus a block for each folder and link. Holes
  count, since a copy fills them in. A file with several names in one run counts once.
- Whatever else is on a volume counts toward its load, and never moves. A retiring volume that still
  holds any, even an empty file, isn't empty. `lost+found` is ignored.
- A folder with no link keeps the run of that name, and that run's partners, off its volume. For a
  renamed or nested partner, so does a folder with the same path on another volume.
- A run stays where it is if it holds a mount, a pipe, a socket, a device or a relative link that leads
  out of it. It also stays if a link on a volume or among the links leads into it without going
  through its public link, or climbs out of it by `..`. `latest -> gfs-06` is fine.
- A change time in the future keeps a run from being quiet, unless `quiet_seconds` is 0. A modification time
  that's more than `quiet_seconds` ahead doesn't.
- A run that's open for writing, or that changes during its move, is left for the next `apply`.
- If a write or a lock reaches only the old copy just after the switch, the link is switched back. If
  both copies are changed or locked, the old one has lost files, or this is found after a crash, both
  are kept and `apply` stops with 3.
- A move gets its "Moved" line from the `apply` that finishes it, even by tidying up after another, and
  even if removing the old copy then fails. One that ends with both copies kept gets only that error.
- After a signal, a move that's been switched waits out its grace period and is finished. No further
  move begins, and the program ends by that signal. The "Moved" line then waits 5 s for a reader.
- A gap of exactly the tolerance is level. Gaps are rounded up to nine decimal places.
- If someone points a link back at the old copy during a move, that copy is kept.
- An exchange, or a move that overshoots, is only made if it closes a gap or narrows it by half the
  tolerance. A volume that's above its allowance is relieved whatever the tolerance.
- A name in `pinned` or `apart` that isn't a run's, but leads from the links onto a volume, also stands
  for any run that it leads into. One that matches nothing is only a warning, since runs expire.
- If a path in the config changes during an `apply`, a move that's on record is left for the next one, with
  both its copies. A path that reaches the same folder in a new place has changed too.
- A link that then leads nowhere is only switched back if the original's volume is still in place, and the
  original has lost no file. After a crash, the original has to be unchanged. A new folder of links is never
  written to.
- The new copy is known by the inode of its top folder. If another folder has taken its place, even a copy
  of it, or if it has been emptied, both are kept and `apply` stops with 3.
- The volumes and the folder of links can't be inside one another.
- A volume that's empty at the start, though a run's link leads to it, is taken to be unmounted, and
  stops the work. An empty one with an unfinished move stops `apply` too.
- A file that can't be read, a copy that fails verification, or an owner or attribute that can't be
  kept stops the work with 3. Pin that run to go on without it. A folder that can't be read stops it
  even then, since the volume can't be measured.
- A disk that fills up sooner than it said, as under a quota, gets no more than it took for the rest of
  that `apply`. A refused attribute only counts as that if, with the run's contents copied, the disk shows
  no room for the attribute.
- If a copy is given up, and what stopped it has gone once it's removed, that `apply` doesn't send that
  run to that volume again. The copy may itself have taken the room.
- Volumes that share a disk each count its free space, so their plans may have to be made again.
  `apply` stops if the runs are back where they have been, and its plan is the same as it was then.
- A new link holds the volume's path as the config spells it.
- Names that begin with `.rebalance-`, among the links or at the top of a volume, are the program's.
  Of those that it makes, only the lock file outlasts an `apply`. Any other counts toward the load.
