# Reviews

## 2027-01-08, at f59bc52
I found no lost data, unsafe move, panic or `apply` that passed its limit. I found the bugs below.

**Tried,** all with the built program on real folders:
- 25,000 drawn small sites with limits, partners, pins, retiring volumes and expected runs, applied until
  nothing was left. Each move and verdict was compared with a separate model, and `plan` with `apply`.
- 7,700 sites with one run locked, and 3,700 tight ones of 3 to 8 volumes. One site of 19,500 runs.
- Kills and signals at random moments, two applies at once, the ticket's case 7, and runs that were
  changed, removed or linked to during their move.
- Odd sizes, dates, names, links, modes and attributes, and folders 1,500 deep.

Not tried: another user than root, a real quota, a mount, a network disk or a power cut.

### Bugs, worst first
"x (30)" is a run with one file of 30,000,000 bytes. Unless a bug says otherwise, volumes have 100MB,
the tolerance is 2, and `quiet_seconds` and `grace_seconds` are 0.

**1. While a run is locked, limited applies carry another back and forth, and exit with 0.**
- Input: p (15) and q (20) are on a, and big (45) and held (10) are on b. `copy_limit` is 50MB. A job
  holds `flock -s` on held. Run `apply` again and again.
- Right: the volumes end level, or an `apply` says that they can't. With no limit, one `apply` levels
  them around the lock. With the limit and held pinned, two do. README.md says that limited applies come
  to an end, and NOTES.md that plans which would undo each other are stopped.
- Seen: big goes b -> a, then a -> b, and so on for all 20 applies that I ran. Each prints "Left for
  later" and exits with 0, so the scheduler raises no alarm, though every other one takes a from 35% to
  80%. It ended once the lock was dropped. A file of held that's open for writing does the same.
- About 1 in 12 of the small sites with a locked run came back to an earlier layout after making moves,
  some with exit code 0 throughout, and some with 1.

**2. With nothing locked, two limited applies can still undo each other for ever.**
- Input: a (79MB) has r2 (27) and r6 (38). b (102MB) has r0 (25), r1 (37) and r5 (36, pinned). c (140MB)
  has r3 (35), r4 (38) and r7 (20). `apart` is `[["r4","r6"],["r0","r2"],["r0","r7"]]`, and `copy_limit`
  is 64MB.
- Right: by NOTES.md, they "stop once the circle is reached". README.md only excuses a circle that's
  more than about 200 planned moves long, and these two plans have 13 between them.
- Seen: r1 goes b -> c ("Left for later: 6 moves"), then c -> b ("5 moves"), and so on for all 10 applies
  that I ran. Each exits with 1, saying that the volumes are 2.8 points apart. It was 1 site in 25,000.

**3. A copy limit raises the alarm for a goal that's only left for later.**
- Input: the tolerance is 5, and `copy_limit` is 36MB. The runs are r0 to r32, in this order:
  a 32 31 13 22; b 20 16 15 17 29; c 15 13 19 21 26; d 22 12 13 15 25; e 23 32 31; f 12 9 32 11 16 9 9;
  g 35 20 10 15.
- Right: no "Not reached" line, and exit code 0, as the ticket says. No run is above the limit, and
  without it `plan` reaches the goal in 18 moves.
- Seen: `plan` and the first two applies print "Not reached: the volumes are 8.0 points apart", and exit
  with 1. The next four exit with 0, and the sixth reaches the goal. On 5 of 2,500 tight sites, adding a
  limit turned `plan`'s 0 into 1. I applied four of those to the end, and three reached the goal.

**4. The planner moves a stale entry's run to where it makes the goal unreachable.**
- Input: r (30) and s (30) are on b, and a is empty. `expected` has r on a, with 80MB. There's no limit.
- Right: s moves to a, and the exit code is 0, as happens if r is pinned. README.md says that on small
  layouts the goal is reached whenever some order of moves reaches it. The owner has settled that the
  entry comes into force if r arrives. This is about choosing to send r there.
- Seen: r moves to a, where it's then pinned, with 50 MB kept for it. That `apply` and the next say that
  the volumes are 50.0 points apart, and exit with 1. With 120MB in the entry, the program's own move
  also leaves a lacking room.

**5. Two small ones.**
- x on a retiring volume holds `sub/`, `data` and a link `l -> sub/../data`. That stays inside x, so x
  should move. It stays, with "it holds a relative link that leads out of it" and exit code 1.
- `"copy_limit": "1EiB"` should be allowed, as `"1024PiB"` is. It's refused with "must be a size from 1
  byte to 1 EiB".

### Gaps for the owner to decide
README.md or NOTES.md names the first four. I tried them all, and each could hurt.
- **A copy that's given up every time raises no alarm.** In the ticket's case 7, with the other output
  arriving during each copy and gone before the next, three applies moved nothing and exited with 0.
- **Partners that are left for later do raise it.** Four runs (10) on a, in two pairs, with a limit of
  15MB, give exit code 1. This is the open question in NOTES.md.
- **Volumes on one disk can keep the same room.** With 25 GB free, two each kept 20 GB, with exit code 0.
- **A job that's inside a run without a lock loses it.** After `cd links/x` and the move, it could neither
  read its input nor write its output. `apply` exited with 0.
- **An old copy that can't be removed stops all later work.** With `chattr +i` on one file, the run moves,
  and that `apply` and the next stop with 3 at `.rebalance-outgoing`. `plan` exits with 0, and shows that
  space as free.
- **A limit can make planning over ten times slower.** README.md only gives times for a site where it
  made little difference. With a 32 18; b 15 18 17 26; c 19 9 31; d 28 27 18 and a tolerance of 1, `plan`
  took 3 s, and 47 s with a limit of 33MB.
- **A direct link that's made during the grace period is broken,** as `links/latest -> a/x` was, with no
  note and exit code 0.
- **`trusted.*` and `security.capability` attributes are dropped** with no note. README.md only promises
  ACLs and user attributes, but NOTES.md says that an attribute that can't be kept stops the work.

## 2027-01-08, a second review, at c274e20
The code hasn't changed since the review above, so its bugs are still open. I looked where it didn't, and
number on from its list. Bug 6 is the worst in either review, since it leaves public links leading nowhere.

**Tried,** all with the built program on real folders:
- A volume, the folder of links and the config, each replaced during an `apply`.
- Moves between two kinds of disk, ext4 and tmpfs, with large attributes, far-off times, and kills after the
  switch of runs with odd names. Runs that share files, and one run of 200,000 files.
- 3,540 drawn small sites on which one move within the limit would separate partners or make kept room.
  60 nearly full sites of up to 12 volumes and 1,500 runs, planned and timed with and without a limit.
- 300 applies raced by a job that kept appending through the public link. No write failed or was lost.
- `nohup`, `timeout`, repeated signals, file leases, limits on file size and open files, a full output,
  links and pipes under the program's own names, and misspelled or repeated keys. I found no bug in these.

Still not tried: another user than root, a real quota, a mount, a network disk or a power cut.

### Bugs, worst first
The notation and the usual settings are as above.

**6. If a volume is renamed or replaced during an `apply`, the moved runs' links lead nowhere, and it exits
with 0.**
- Input: x (300) and y (30) are on a, which is retiring. b is empty, and both have 1000MB. As soon as
  `b/.rebalance-incoming` appears, run `mv b b.old`, with or without a `mkdir b` after it.
- Right: both links still lead to their copies on a, and `apply` says that b has changed. SPEC.md says that
  every run's public link leads to a complete copy throughout, and neither run depended on b.
- Seen: the copies went to `b.old`, the links were switched to `b/x` and `b/y`, which didn't exist, and the
  originals were removed. It printed two "Moved" lines and exited with 0. That includes y, whose move began
  after the rename. The only copies were then on no volume of the config.
- It's much the same if `links` is a symbolic link to `v1`, and `cp -a v1 v2; ln -sfn v2 links` is run at
  that moment. `links/x` and `links/y` were left leading to the removed originals, with exit code 0.
- If a is swapped for a copy of itself instead, a file that's then written to `links/y/late` is gone from
  `links/y` once y has moved. `apply` showed a as empty and exited with 0, though both runs were still there.

**7. Less urgent moves come first, and use up the limit while kept room is lacking or partners are together.**
- Input: x (34) and y (19) are on a, and b is empty. c is retiring, and has z (44). n is expected on a with
  60MB, and `copy_limit` is 50MB.
- Right: x or y goes to b, z is left for later, and the exit code is 0, as happens with a tolerance of 100.
  README.md says that making room comes before emptying a retiring volume.
- Seen: only z moves. Then it says "a lacks room for n: 13.0 MB more has to be freed", and exits with 1. So
  a forecast that starts before the next `apply` doesn't fit.
- Partners too: p (19) is on a, q (44) and r (39) are on b, and x (24) and y (29) are on c, which is retiring.
  x and y must stay apart, the tolerance is 10, and the limit is 50MB. Either could go straight to a, and
  NOTES.md says that they're separated before anything else. The only move levels r from b to a. Then it
  says "the copy limit comes before they're separated", and exits with 1.
- On 160 of the 3,540 drawn sites, the listed moves left the urgent work undone. On 49 of those, none of them
  moved a partner, or a run from the volume that lacked room.

**8. An attribute that's too large for the new disk is taken for a full disk, which can make uneven volumes
count as level.**
- Input: a is on tmpfs, and has x (20) and p (40, pinned). b is on ext4 with 80 GB free, and has q (30,
  pinned). x's file has an attribute `user.history` of 8,000 bytes, which is more than that ext4 takes.
- Right: it names the file and stops with 3, as NOTES.md says of an attribute that can't be kept.
- Seen: "x can't go to b: its disk filled up". It then gives b an allowance of 50.0 MB, shows both volumes at
  60.0%, and exits with 0, though they're at 60% and 30%. Each later `apply` copies x again and does the same.
- With p (50), and six runs (5) in place of q, each `apply` also moved one of those to the fuller volume and
  back, and exited with 1.

**9. `quiet_seconds` doesn't hold a run that's being delivered with its times kept.**
- Input: a is retiring, and `quiet_seconds` is 600. A staged folder x and its file are an hour old. Copy it to
  a with `cp -a`, link it, and run `apply` at once. Then deliver a second file in the same way.
- Right: x stays. It was written to a moment ago, and README.md says that such a run isn't moved.
- Seen: x moves to b, with exit code 0. The second delivery makes a new `a/x`, and its file never appears
  under `links/x`.

**10. Two small ones.**
- README.md says that a copy keeps its times, but it loses the time of last access. A file and its folder,
  modified in January 2026 and last read in June, both showed the time of the move. A purge that goes by
  last access would take the run for one in use.
- A SIGTERM during planning should end `apply` at once, as no move is in hand. On the slow site under "Gaps"
  above, it went on for 31 s. Then it printed the plan and an error, "it was stopped", that named a volume.

### Gaps for the owner to decide
README.md or NOTES.md gives the rule behind the first four. I tried them all, and each could hurt.
- **Any other "Not reached" line hides lacking room that's left for later.** Three runs (20) are on a, which
  expects 70MB, b is empty, a pinned run is on a retiring c, and the limit is 25MB. `apply` ends with a 10 MB
  short, but its only such line is about the pinned run. Partners that stay together are hidden in the same way.
- **Files that runs share by hard links count once for each run, and a move unshares them.** Four runs that
  shared one 40 MB file counted as 160 MB on a. Two were moved to b, which freed nothing, and took the site
  from 40 MB to 120 MB. It showed both volumes at 80%, and exited with 0.
- **Tidying up doesn't look at the copy that it keeps.** After a kill in the grace period, I replaced `b/x`
  with an empty folder. The next `apply` removed the complete original, printed "Moved", and exited with 0.
- **A partner that has no link yet isn't separated.** With x and an unlinked folder y on a, and b empty, it
  notes that there's no such run as y, moves nothing, and exits with 0.
- **A pin that's added during an `apply` is ignored.** y was pinned while x was being copied, and then moved.
- **A run loses the protection of its volume's folder.** It moved from a folder of mode 700 to one of 755,
  where its own modes let anyone read it, with no note.
- **A volume that can't be written to stops all later work.** With modes binding the program, as in
  test/real_disk.py, I gave a retiring volume mode 555. Its first run was copied, and that `apply` and the
  next stopped with 3. A destination of that mode stopped both too, though another volume had room.
