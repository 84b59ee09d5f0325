# Reviews

## 2027-01-08, at f59bc52
I found no lost data, unsafe move, panic or `apply` that passed its limit. I found the bugs below.

**Tried,** all with the built program on real folders:
- 25,000 drawn small sites with limits, partners, pins, retiring volumes and expected runs, applied until
  nothing was left. Each move and verdict was compared with a separate model, and `plan` with `apply`.
- 7,700 sites with one run locked, and 3,700 tight ones of 3 to 8 volumes. One site of 19,500 runs.
- Kills and signals at random moments, two applies at once, the ticket's case 7, and runs that were
  changed, removed or linked to during their move.
- Odd sizes, dates, names, links, modes and attributes, and folders 1,500 deep.

Not tried: another user than root, a real quota, a mount, a network disk or a power cut.

### Bugs, worst first
"x (30)" is a run with one file of 30,000,000 bytes. Unless a bug says otherwise, volumes have 100MB,
the tolerance is 2, and `quiet_seconds` and `grace_seconds` are 0.

**1. While a run is locked, limited applies carry another back and forth, and exit with 0.**
- Input: p (15) and q (20) are on a, and big (45) and held (10) are on b. `copy_limit` is 50MB. A job
  holds `flock -s` on held. Run `apply` again and again.
- Right: the volumes end level, or an `apply` says that they can't. With no limit, one `apply` levels
  them around the lock. With the limit and held pinned, two do. README.md says that limited applies come
  to an end, and NOTES.md that plans which would undo each other are stopped.
- Seen: big goes b -> a, then a -> b, and so on for all 20 applies that I ran. Each prints "Left for
  later" and exits with 0, so the scheduler raises no alarm, though every other one takes a from 35% to
  80%. It ended once the lock was dropped. A file of held that's open for writing does the same.
- About 1 in 12 of the small sites with a locked run came back to an earlier layout after making moves,
  some with exit code 0 throughout, and some with 1.

**2. With nothing locked, two limited applies can still undo each other for ever.**
- Input: a (79MB) has r2 (27) and r6 (38). b (102MB) has r0 (25), r1 (37) and r5 (36, pinned). c (140MB)
  has r3 (35), r4 (38) and r7 (20). `apart` is `[["r4","r6"],["r0","r2"],["r0","r7"]]`, and `copy_limit`
  is 64MB.
- Right: by NOTES.md, they "stop once the circle is reached". README.md only excuses a circle that's
  more than about 200 planned moves long, and these two plans have 13 between them.
- Seen: r1 goes b -> c ("Left for later: 6 moves"), then c -> b ("5 moves"), and so on for all 10 applies
  that I ran. Each exits with 1, saying that the volumes are 2.8 points apart. It was 1 site in 25,000.

**3. A copy limit raises the alarm for a goal that's only left for later.**
- Input: the tolerance is 5, and `copy_limit` is 36MB. The runs are r0 to r32, in this order:
  a 32 31 13 22; b 20 16 15 17 29; c 15 13 19 21 26; d 22 12 13 15 25; e 23 32 31; f 12 9 32 11 16 9 9;
  g 35 20 10 15.
- Right: no "Not reached" line, and exit code 0, as the ticket says. No run is above the limit, and
  without it `plan` reaches the goal in 18 moves.
- Seen: `plan` and the first two applies print "Not reached: the volumes are 8.0 points apart", and exit
  with 1. The next four exit with 0, and the sixth reaches the goal. On 5 of 2,500 tight sites, adding a
  limit turned `plan`'s 0 into 1. I applied four of those to the end, and three reached the goal.

**4. The planner moves a stale entry's run to where it makes the goal unreachable.**
- Input: r (30) and s (30) are on b, and a is empty. `expected` has r on a, with 80MB. There's no limit.
- Right: s moves to a, and the exit code is 0, as happens if r is pinned. README.md says that on small
  layouts the goal is reached whenever some order of moves reaches it. The owner has settled that the
  entry comes into force if r arrives. This is about choosing to send r there.
- Seen: r moves to a, where it's then pinned, with 50 MB kept for it. That `apply` and the next say that
  the volumes are 50.0 points apart, and exit with 1. With 120MB in the entry, the program's own move
  also leaves a lacking room.

**5. Two small ones.**
- x on a retiring volume holds `sub/`, `data` and a link `l -> sub/../data`. That stays inside x, so x
  should move. It stays, with "it holds a relative link that leads out of it" and exit code 1.
- `"copy_limit": "1EiB"` should be allowed, as `"1024PiB"` is. It's refused with "must be a size from 1
  byte to 1 EiB".

### Gaps for the owner to decide
README.md or NOTES.md names the first four. I tried them all, and each could hurt.
- **A copy that's given up every time raises no alarm.** In the ticket's case 7, with the other output
  arriving during each copy and gone before the next, three applies moved nothing and exited with 0.
- **Partners that are left for later do raise it.** Four runs (10) on a, in two pairs, with a limit of
  15MB, give exit code 1. This is the open question in NOTES.md.
- **Volumes on one disk can keep the same room.** With 25 GB free, two each kept 20 GB, with exit code 0.
- **A job that's inside a run without a lock loses it.** After `cd links/x` and the move, it could neither
  read its input nor write its output. `apply` exited with 0.
- **An old copy that can't be removed stops all later work.** With `chattr +i` on one file, the run moves,
  and that `apply` and the next stop with 3 at `.rebalance-outgoing`. `plan` exits with 0, and shows that
  space as free.
- **A limit can make planning over ten times slower.** README.md only gives times for a site where it
  made little difference. With a 32 18; b 15 18 17 26; c 19 9 31; d 28 27 18 and a tolerance of 1, `plan`
  took 3 s, and 47 s with a limit of 33MB.
- **A direct link that's made during the grace period is broken,** as `links/latest -> a/x` was, with no
  note and exit code 0.
- **`trusted.*` and `security.capability` attributes are dropped** with no note. README.md only promises
  ACLs and user attributes, but NOTES.md says that an attribute that can't be kept stops the work.
