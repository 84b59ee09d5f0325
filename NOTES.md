# Notes

## Open questions
SPEC.md leaves these open. Each has the answer that the program gives today.

- **May a retiring volume be a temporary stop?** No. It may be failing, and an interrupted job would
  leave more on it than before. So a few tight layouts that could be emptied that way are not.
- **What is a volume's allowance?** Its configured capacity, or what it holds plus its disk's free
  space if that is less.
- **What is level?** The fullest and the emptiest volume are within a tolerance of each other, as
  shares of their allowances. Retiring volumes don't count.
- **What if runs that must stay apart already share a volume?** They are separated before anything
  else, if that's possible. Otherwise that is reported, and the rest of the work goes on.
- **What if the goal is out of reach?** The program does the part that it can, and says what is left.

## Rules that must always hold
1. No step takes a volume past its allowance, counting both copies of the run that is moving.
2. Runs that must stay apart are never brought onto one volume, even for a moment.
3. Every run's public link leads to a complete copy at all times, even after a crash or a power cut.
4. A pinned run never moves, and nothing is moved onto a retiring volume.
5. No output is lost: a copy is removed only if the link leads to the other one, and nobody has
   changed it since the two were compared.
6. Asking for a plan changes nothing on disk.
