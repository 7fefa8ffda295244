# Reviews

## 2027-01-09, a second look (74b4ff6)
One small bug: on a plan far larger than a house, a held key puts off the saves. No wrong figure or panic
was found. The code is the same as for the review below, so its bug and its questions still stand.

### What was tried
All of it was on the release build, by its keys on a terminal or with `--print`.
- **Figures:** 4,000 drawn houses, some at the sheet's edges, against a separate model of the gaps, each
  run's path and length, the feet to buy, 240 V cables, suiting, loads, legs and spaces. They had 8,003
  gaps and 30,365 runs, and all agreed.
- **Edits:** 30 sessions of 150 random edits, each undone to its start and redone to its end. By hand,
  walls over doorways and labels, a moved box with bends, a second home run, and an emptied circuit.
- **Questions:** 33 odd answers for the limits, and stray keys or typing ahead in the questions of `f`.
  A paste and function keys on the plan did no harm.
- **Files:** JSON that isn't a job, misspelled or repeated fields, a name of 255 letters, a folder that's
  missing or is moved away and back, and a write that's cut off by a limit on file size.
- **Size:** with 460 boxes on 20 home runs, each at the limit on switches, an edit takes 10 ms.

### Bugs
1. **When keys come faster than they're handled, nothing is saved for seconds at a time.**
   - Input: a job whose plan fills the sheet, 500 feet each way, with a wall every 12'6" in both
     directions. Place about 180 junction boxes, and hold `u` for five seconds, at 30 keys a second.
   - Right answer: a save every quarter of a second, as NOTES.md says under Files. By rule 6, no change
     that's a second old is missing from the file.
   - What it did: it saved at 0.3, 0.8, 2.3, 6.3 and 13.5 s, and the screen stood still in between. With
     one room that fills the sheet, saves were up to 1.3 s apart.
   - Work can be lost that way. On the first plan, press Right and `j` by turns at that rate for 20 s, and
     send SIGTERM. The program ended 5 s later with no last save, so the file was as it had been 10 s before.
   - It's unlikely to hurt you. A plan of 300 feet each way kept up, and so did the house with 460 boxes.

### For the owner to decide
1. **Should a new room wall up a doorway that it shares?** In the cottage, press `w` at x 0'0", y 14'6",
   and Enter at x 16'6", y 22'6", to add a room on the south. The front door becomes wall, and nothing
   says so. Spacing is then measured across it, so a gap beside a door can vanish, as one of 9 inches
   did in another house. NOTES.md doesn't give this rule.
2. **Should a ceiling of 9 inches be taken?** A length with no `'` is in inches, so `9` for the ceiling's
   height is `0'9"`, which is below the outlets. Page 6 shows that, but there's no flag or `?`. The
   cottage's order of 12/2 drops to 89 ft, where `9'` gives 112. `12` for the reach is one foot, too.
3. **Should `n` start with the room's name?** On the plan its answer starts blank, so `n` and Enter in the
   living room erase that name. On page 3, `n` starts with the circuit's name. `u` brings it back.

## 2027-01-09, after picks (b47fe76)
One small bug: a guessed size can lose its `?` under the plan. No lost markup, panic or miscounted box
was found. Positions below are in the example cottage.

### What was tried
All of it was on the built program, by its keys on a terminal or with `--print`.
- **Picks:** odd answers (`22.504`, `20,3`, `22.5*`, spaces), other keys while the question is open, a
  stock of 60 sizes, picking twice and undoing, a box that outgrows its pick, and `--from`.
- **Figures:** 3,000 drawn 120 V branches with picks, against a separate model of each box's count,
  volume, size and star, and of the totals. On 2,956 of them it also tried every order of the switches.
  All agreed. Gaps, cable lengths and 240 V were read, but not modeled again.
- **Keys:** 60 sessions of 1,000 random keys, on screens of 12 to 200 columns. Each time, what `P`
  printed was what the saved file printed.
- **Saving:** with a key held down, a question open, a 1-by-1 screen, a stalled terminal, four signals,
  two windows on one job, and through a link.
- **Files and names:** a job that's cut short, doubled, nested, piped in or given a pick by hand, and
  names with control characters, wide letters or pasted lines.
- **Size:** 6,400 outlets in one chain, with the runs drawn backward, print in 0.7 s. With 3,200 switches
  and 3,200 lamps in one group it takes 18 s, but no house has that.

### Bugs
1. **Under the plan, a guessed size can be shown without its `?`.**
   - Input: on a screen 80 columns wide, go to x 8'0", y 14'0". Press `]` nine times, for circuit 10,
     and then `G` and `s` four times over.
   - Right answer: the line ends in `use 4-gang 60 cu in?`, as the boxes' table has it. Rule 5 in NOTES.md
     says that a size that's only a guess is marked `?` "wherever it's shown".
   - What it did: it cut the line after the size. The other two figures keep their `?`, so the harm is small.

         S19 switches d, e, f, g, circuit 10: 0 wires?, 18.00? cu in, use 4-gang 60 cu i…

### For the owner to decide
Each of these follows NOTES.md, so it isn't counted as a bug, but it could cost you.
1. **Should an unfinished group make its branch a guess?** Put a second switch for group c at x 17'0",
   y 9'0", in circuit 3. Whether it's left unwired or given its own home run, only that switch is
   flagged. S12 still reads `1-gang 20.3 cu in`, L13 `ceiling 15.5 cu in` and the run between them `14/2`,
   with no `?`. Cabled to L13 instead, the switch makes those 22.5, 20 and 14/3, so an order placed
   earlier is too small.
2. **Should an open room with no label be flagged?** Draw three rooms in a row, and leave out the middle
   one's outside wall. It's taken for a porch, so none of its walls is measured, and nothing says so.
3. **Should a guessed cable have its breaker's gauge?** Take a loop on a 20 amp breaker, where the boxes
   after the first were left in a 15 amp circuit. The runs between those read `14/2?`, though they'll need
   12 AWG. The loop and those boxes are flagged.
4. **Should the order of drawing change what you buy?** Drawing the same runs in another order swapped
   an 18 and a 20.3 cu in box between two switches. Beyond the limit on switches, with eleven lamps that
   each have two on one home run, it gave 232 conductors one way and 240 another. Both work, and nothing
   says that the home run is beyond the limit.
5. **Should `b` refuse a size that's too small?** This is NOTES.md's open question. On S4, which needs
   24.00 cu in, it takes 22.5, and the lines under the plan stay just as they were. Only page 2 says that
   the pick is too small.
