# Notes

## Rules that must always hold
1. A stretch of a room's wall is shown as a gap exactly when no outlet is within my limit of it,
   measured along the wall and around corners, and never across a doorway or through a wall. The
   exceptions are the rooms that I exempt, and walls shorter than my limit.
2. Every device traces back to exactly one breaker, or it's flagged.
3. Each run has the conductors to make the house work: outlets are always live, and each of a
   lamp's switches turns it on and off, whatever the others are set to.
4. A box's count includes every conductor that enters it, with grounds and spares.
5. I'm never told to use a box that's too small for what's in it. A size that's only a guess is
   marked `?`, wherever it's shown.
6. My markup isn't lost. However fast keys come, and so long as a file can be written in the job's
   folder, any change that's a second old is in the job's own file or in the rescue copy that the
   screen names.
7. Within README.md's limit on switches, no other order of the switches on a home run takes fewer
   conductors, summed over its runs, or as few with a smaller largest cable.
8. Within that limit, giving the groups other letters changes no cable's kind and no box's count.
9. Neither kind of save ever replaces a file, or a change to one, that this running program didn't
   read as its job or write itself.
10. No cable without `?` joins a box to a breaker that it doesn't suit. Through such cables, a 240 V
    appliance gets both hots, and a neutral if it needs one.
11. Two breakers never take one space, or a space that the panel lacks, without a flag.
12. The two legs' totals add up to the schedule's load.
13. Picking a size changes no cable, no count of wires and no other box.
14. The totals of boxes always agree with the table's rows.
15. A job with no picks has the same tables as it had before there were picks.
16. Drawing a room never takes away a doorway.
17. From 40 columns up, no guess is shown under the plan without its `?`.

## Other rules
The house:
- A job is one floor, on a sheet that's 500 feet square. Walls run north-south or east-west, and a
  window counts as wall.
- A plan is drawn on 6-inch squares. A wall is one square thick, and a box sits at the middle of its
  square.
- Only closed rooms are measured. A wall one square thick that stops short outdoors is flagged, since
  it may leave a room open. So is a room's label that's left outdoors, unless it's exempt, and `x`
  deletes it.
- An open space with no label is a porch, and is neither measured nor flagged, if its opening has a
  corner on both sides or is in a wall that's thicker than one square.
- An outlet that isn't wired yet covers its wall, and is flagged until it traces to a breaker.
- A room is exempt if it has a label and all of its labels are exempt. It loses its exemption when a
  change to the walls gives it floor that wasn't exempt, and only `k` or an undo brings that back. The
  flags' table names the exempt rooms.
- An edit that would leave a box inside a wall, or with no wall behind it, is refused.

Appliances:
- An appliance has a name, a load from 1 to 100,000 VA, and a supply: 120 V, 240 V, or 240 V with
  neutral. The load may be typed as `5000` or `5,000`. One with a blank name goes by its number.
- It's numbered, mounted, moved, turned, deleted and wired as an outlet is, at an outlet's height. It's
  always live, but serves no wall, so it never closes a gap.
- Placing or changing one is one change to undo, and Esc at any of the three questions changes nothing.
  A square where it can't go is refused before the first question.
- An appliance is flagged if the schedule counts anything else but junction boxes on its breaker, on
  any home run. That makes nothing a guess.

Circuits:
- No two circuits share a cable or a box.
- A home run lands on the breaker of its box's circuit. A breaker may have several.
- A breaker is 15, 20, 30, 40 or 50 amps, and its cable is 14, 12, 10, 8 or 6 AWG. Circuits go up to 999.
- A breaker is single-pole until I make it two-pole. Two-pole breaker N takes spaces N and N+2, is
  listed as `5+7`, and has its load limit worked out at twice my volts.
- A circuit is on the schedule if it has a box, a name, a second pole or a rating above 15 amps. It's
  flagged if it takes a space beyond the panel's last, and two that take one space get a flag that
  names both and the space. Neither flag makes anything a guess.
- Spaces 1 and 2 are on leg A, 3 and 4 on leg B, and so on by turns, even beyond the panel's last. A
  two-pole breaker's load is split evenly, with any odd VA on leg A.
- The schedule counts a device on the breaker that it's wired to, and leaves out one that's on none
  or on several. A breaker's load includes its appliances, and its row names them.
- A 240 V appliance suits only a two-pole breaker. Outlets, lamps, switches and 120 V appliances suit
  only a single-pole breaker of up to 30 amps. Junction boxes suit any. A box that traces to exactly
  one breaker, and doesn't suit it, is flagged, whichever circuit it was meant for.

Runs:
- A lamp may have any number of switches, but they and their lamps have to hang from one home run.
- A group that's split between home runs, or lacks its lamp or switch, is flagged, and makes nothing
  a guess. Its cables and boxes are worked out as drawn.
- Whether every switch box needs a neutral is one of the limits, and starts at yes.
- A tie that rule 7 leaves is settled by where the boxes are on the branch, so drawing the same runs
  in another order can settle it another way, and change a box's size.
- The switches of a group with no lamp count toward the limit of twelve, if there are two or more on
  the home run.
- A home run that's beyond the limit on switches isn't flagged. There the order of drawing can change
  the total of conductors too.
- A lamp with no switch is flagged, and wired to stay on. A junction box at a dead end gets a hot and
  a neutral. Outlets aren't switched.
- Every run of a two-pole breaker, home runs included, has two hots. It has a neutral exactly when it
  leads to an appliance that needs one, or to a junction box at a dead end.
- A run is one cable, of at least 2 conductors and a ground. One that needs more than the limit is
  flagged, and isn't split in two.
- Runs that are on no breaker, on two, or on a branch with a loop or with a box that doesn't suit its
  breaker count as 2 conductors, and are marked with `?` and totaled apart. Such a run has the heavier
  gauge of its boxes' circuits. The breaker's other home runs aren't affected.
- Each leg of a run goes east or west first. A run goes through the studs if one unbroken wall is
  beside it all the way, from the wall of one box to that of the other, and it goes through no doorway.
  Any other goes up to the ceiling and back down. Lamps and junction boxes are at the ceiling.

Boxes:
- A box's volume is each insulated conductor at its own gauge, and then the allowances at the
  largest gauge in the box. Pigtails aren't counted. No box is stocked for over four switches.
- A 120 V appliance's box is sized as an outlet's. A 240 V one counts as two devices, and takes an
  "appliance" box, which has its own stock in my limits.
- The largest gauge is the one that takes the most room by my limits, among those of the box's
  cables and of its own circuit.
- A box's count, volume and size are guesses if it has no cable yet, or has one that's marked `?`.
  It keeps its size, which is marked `?` and totaled apart from the rest.
- A new box's number is one more than the highest in the job.

Picks:
- `b` lists the stock for the box's kind, as my limits give it. Its answer starts blank, even if the box
  has a pick. `22.50` is the same size as `22.5`. After a refusal the question stays open.
- Picking a size, or handing it back, is one change to undo. An answer that leaves the pick as it was
  isn't a change.
- A pick that's smaller than its box needs is taken and kept, but it's flagged and isn't used, even if
  that need is a guess. It's used once it fits.
- A picked size has a star in the boxes' table and under the plan, and a line above the table then says
  what that means. The totals count it with the others of its kind and size, with no star.
- A pick doesn't settle a guess. Such a box is shown as `1-gang 22.5 cu in*?`, and is totaled with the
  guesses.
- A pick stays with its box, and goes when that's deleted. It's dropped when its size leaves the stock
  for its kind, or when the box becomes another kind, even one that stocks the same size. That happens
  when a switch is added or taken away, or an appliance goes between 120 V and 240 V. One undo brings
  back both.
- A file with a pick that isn't in its own stock is refused. The program never writes one.

The plan's page:
- `n` starts blank, and a blank answer erases the room's name.
- Where a box or the panel would cover a room's name, or leave no blank column beside it, the name is
  drawn one screen row higher, or else one lower. That row has to be clear in the same way, and all of
  the name has to be on the room's own floor there. If neither will do, the name is left off, and only
  the bar gives it. Zoomed in, every box takes two columns, even a junction box.
- Under the plan, a box's line wraps if it's too long for the screen, and never inside a figure. What the
  box holds takes three rows at most, so a very long name is cut short.
- Any other line there loses whole words or cables from its end, and ends in `…`. So from 40 columns up,
  a size or a cable is shown whole, with its marks, or left out. A short screen leaves out whole rows.
- An open question may cover the lines under the plan.

Tables:
- The boxes' table gives an appliance's name, load and supply after its room, so that the sizes stay in
  sight. Under the plan, they get a line of their own.
- A table that's wider than the screen may be cut at its edge, even inside a figure, until I scroll.
- The lines above a table scroll sideways with it. If they're too tall for the screen, they move up as
  you move down the table.

Files:
- A change is saved within a quarter of a second, or as soon after that as the key in hand is done,
  however many more are waiting. It's also saved at Ctrl-Z and at the end.
- A key that the program hasn't reached isn't a change yet, and is dropped at a signal.
- A blank job has no file until its first change. Undo goes back as far as when the job was opened.
- A save fails if another program's save of the same file holds it up for a fifth of a second.
- A file that somebody else has put there isn't saved over, even if it holds the very same job. So to
  carry on from a rescue copy, quit before you move it into place.

Rescue copies:
- Whenever a save to the job's own file fails, the job goes to a rescue copy, and both are tried again
  every quarter of a second. Once the own file is saved, the warning goes and the copy is left as it
  is. No copy is made by `--print`, or for a file that's refused at opening.
- A job that's been saved isn't watched or rescued. If somebody then changes or deletes its file,
  nothing is noticed until the next change.
- The copy of `lot.json` or `lot` is `lot.rescue-1.json` in the same folder, or has the lowest number
  whose name nothing there has. If the job's name is a link, that's the link's folder. There's no copy
  if its name would be too long for the disk.
- One running program keeps to one copy, even if its own file has worked in between, and never deletes
  one. If somebody changes, deletes or protects that copy, the next try starts another, without
  waiting for a change to the job.
- The warning says why the job's own file isn't saved, and leaves out its folder. It names the copy if
  that holds the job, and otherwise says that there's none, and why.
- If the last save fails, the exit code is 1, unless a signal ended the program. The error names the
  copy if that holds the job as it stands. Otherwise the job is printed as JSON, which can be put in a
  file and opened.
