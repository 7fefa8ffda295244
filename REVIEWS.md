# Reviews

## 2027-01-09, after picks (b47fe76)
One small bug: a guessed size can lose its `?` under the plan. No lost markup, panic or miscounted box
was found. Positions below are in the example cottage.

### What was tried
All of it was on the built program, by its keys on a terminal or with `--print`.
- **Picks:** odd answers (`22.504`, `20,3`, `22.5*`, spaces), other keys while the question is open, a
  stock of 60 sizes, picking twice and undoing, a box that outgrows its pick, and `--from`.
- **Figures:** 3,000 drawn 120 V branches with picks, against a separate model of each box's count,
  volume, size and star, and of the totals. On 2,956 of them it also tried every order of the switches.
  All agreed. Gaps, cable lengths and 240 V were read, but not modeled again.
- **Keys:** 60 sessions of 1,000 random keys, on screens of 12 to 200 columns. Each time, what `P`
  printed was what the saved file printed.
- **Saving:** with a key held down, a question open, a 1-by-1 screen, a stalled terminal, four signals,
  two windows on one job, and through a link.
- **Files and names:** a job that's cut short, doubled, nested, piped in or given a pick by hand, and
  names with control characters, wide letters or pasted lines.
- **Size:** 6,400 outlets in one chain, with the runs drawn backward, print in 0.7 s. With 3,200 switches
  and 3,200 lamps in one group it takes 18 s, but no house has that.

### Bugs
1. **Under the plan, a guessed size can be shown without its `?`.**
   - Input: on a screen 80 columns wide, go to x 8'0", y 14'0". Press `]` nine times, for circuit 10,
     and then `G` and `s` four times over.
   - Right answer: the line ends in `use 4-gang 60 cu in?`, as the boxes' table has it. Rule 5 in NOTES.md
     says that a size that's only a guess is marked `?` "wherever it's shown".
   - What it did: it cut the line after the size. The other two figures keep their `?`, so the harm is small.

         S19 switches d, e, f, g, circuit 10: 0 wires?, 18.00? cu in, use 4-gang 60 cu i…

### For the owner to decide
Each of these follows NOTES.md, so it isn't counted as a bug, but it could cost you.
1. **Should an unfinished group make its branch a guess?** Put a second switch for group c at x 17'0",
   y 9'0", in circuit 3. Whether it's left unwired or given its own home run, only that switch is
   flagged. S12 still reads `1-gang 20.3 cu in`, L13 `ceiling 15.5 cu in` and the run between them `14/2`,
   with no `?`. Cabled to L13 instead, the switch makes those 22.5, 20 and 14/3, so an order placed
   earlier is too small.
2. **Should an open room with no label be flagged?** Draw three rooms in a row, and leave out the middle
   one's outside wall. It's taken for a porch, so none of its walls is measured, and nothing says so.
3. **Should a guessed cable have its breaker's gauge?** Take a loop on a 20 amp breaker, where the boxes
   after the first were left in a 15 amp circuit. The runs between those read `14/2?`, though they'll need
   12 AWG. The loop and those boxes are flagged.
4. **Should the order of drawing change what you buy?** Drawing the same runs in another order swapped
   an 18 and a 20.3 cu in box between two switches. Beyond the limit on switches, with eleven lamps that
   each have two on one home run, it gave 232 conductors one way and 240 another. Both work, and nothing
   says that the home run is beyond the limit.
5. **Should `b` refuse a size that's too small?** This is NOTES.md's open question. On S4, which needs
   24.00 cu in, it takes 22.5, and the lines under the plan stay just as they were. Only page 2 says that
   the pick is too small.
