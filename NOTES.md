# Notes

## Rules that must always hold
1. A stretch of a room's wall is shown as a gap exactly when no outlet is within my limit of it,
   measured along the wall and around corners, and never across a doorway or through a wall. The
   exceptions are the rooms that I exempt, and walls shorter than my limit.
2. Drawing a room never takes away a doorway.
3. Every device traces back to exactly one breaker, or it's flagged.
4. Each run has the conductors to make the house work: outlets are always live, and each of a
   lamp's switches turns it on and off, whatever the others are set to.
5. No cable without `?` joins a box to a breaker that it doesn't suit. Through such cables, a 240 V
   appliance gets both hots, and a neutral if it needs one.
6. Within README.md's limit on switches, no other order of the switches on a home run takes fewer
   conductors, summed over its runs, or as few with a smaller largest cable. Nor does giving the groups
   other letters change any cable's kind or any box's count.
7. Two breakers never take one space, or a space that the panel lacks, without a flag.
8. The two legs' totals add up to the schedule's load, and the totals of boxes agree with their rows.
9. A box's count includes every conductor that enters it, with grounds and spares.
10. I'm never told to use a box that's too small for what's in it. A size that's only a guess is marked
    `?` wherever it's shown, and from 40 columns up, so is every guess under the plan. But a table that's
    wider than the screen may be cut at its edge until I scroll, and an open question may cover the
    lines under the plan.
11. Picking a size changes no cable, no count of wires and no other box.
12. My markup isn't lost. A change is saved within a quarter of a second, or as soon after that as the
    key in hand is done, however many more are waiting. It's also saved at Ctrl-Z and at the end. So
    long as a file can be written in the job's folder, any change that's a second old is in the job's own
    file or in the rescue copy that the screen names.
13. Neither kind of save ever replaces a file, or a change to one, that this running program didn't
    read as its job or write itself, even one that holds the very same job. So to carry on from a rescue
    copy, quit before you move it into place.

## Other rules
The house:
- A job is one floor, on a sheet that's 500 feet square. Walls run north-south or east-west, and are one
  square thick. A window counts as wall, and a box sits at the middle of its square.
- A wall one square thick that stops short outdoors is flagged, since it may leave a room open. `x`
  deletes a room's label that's left outdoors.
- An open space with no label is a porch, and is neither measured nor flagged, if its opening has a
  corner on both sides or is in a wall that's thicker than one square.
- An outlet covers its wall even before it's wired.
- A room is exempt if it has a label and all of its labels are exempt. It loses its exemption when a
  change to the walls gives it floor that wasn't exempt, and only `k` or an undo brings that back. The
  flags' table names the exempt rooms.
- An edit that would leave a box inside a wall is refused.

Appliances:
- An appliance's load is from 1 to 100,000 VA, and may be typed as `5000` or `5,000`. One with a blank
  name goes by its number.
- It's numbered, mounted, moved, turned and deleted as an outlet is, at an outlet's height. It serves no
  wall, so it never closes a gap.
- Placing or changing one is one change to undo, and Esc at any of the three questions changes nothing.
  A square where it can't go is refused before the first question.
- An appliance is flagged if the schedule counts anything else but junction boxes on its breaker, on
  any home run. That makes nothing a guess.

Circuits:
- No two circuits share a cable or a box.
- A home run lands on the breaker of its box's circuit. A breaker may have several.
- A breaker is 15, 20, 30, 40 or 50 amps, and its cable is 14, 12, 10, 8 or 6 AWG. Circuits go up to 999.
- A breaker starts as single-pole and 15 amps. It's on the schedule without a box only if it has a name,
  a second pole or a higher rating. A two-pole breaker's load limit is worked out at twice my volts.
- Two circuits that take one space get a flag that names both and the space. Neither that nor a space
  that the panel lacks makes anything a guess.
- Spaces 1 and 2 are on leg A, 3 and 4 on leg B, and so on by turns, even beyond the panel's last. A
  two-pole breaker's load is split evenly, with any odd VA on leg A.
- The schedule counts a device on the breaker that it's wired to, and leaves out one that's on none
  or on several. A breaker's load includes its appliances, and its row names them.
- A junction box suits any breaker.

Runs:
- A lamp may have any number of switches, but they and their lamps have to hang from one home run.
- A group that's split between home runs, or lacks its lamp or switch, is flagged, and makes nothing
  a guess. Its cables and boxes are worked out as drawn.
- The limit that asks for a neutral in every switch box starts at yes.
- A tie that rule 6 leaves is settled by where the boxes are on the branch, so drawing the same runs
  in another order can settle it another way, and change a box's size.
- The switches of a group with no lamp count toward the limit of twelve, if there are two or more on
  the home run.
- A home run that's beyond the limit on switches isn't flagged. There the order of drawing can change
  the total of conductors too.
- A junction box at a dead end gets a hot and a neutral.
- Every run of a two-pole breaker, home runs included, has two hots. It has a neutral exactly when it
  leads to an appliance that needs one, or to a junction box at a dead end.
- A run is one cable, with a ground. One that needs more conductors than the limit is flagged, and isn't
  split in two.
- Runs that are on no breaker, on two, or on a branch with a loop or with a box that doesn't suit its
  breaker count as 2 conductors, and are marked with `?` and totaled apart. Such a run has the heavier
  gauge of its boxes' circuits. The breaker's other home runs aren't affected.
- Each leg of a run goes east or west first. A run goes through the studs if one unbroken wall is
  beside it all the way, from the wall of one box to that of the other, and it goes through no doorway.
  Any other goes up to the ceiling and back down. Lamps and junction boxes are at the ceiling.

Boxes:
- A box's volume takes each insulated conductor at its own gauge, and pigtails aren't counted. Its
  allowances are at the gauge that takes the most room by my limits, among those of its cables and of
  its own circuit.
- A 120 V appliance's box is sized as an outlet's. A 240 V one counts as two devices, and takes an
  "appliance" box, which has its own stock in my limits. No box is stocked for over four switches.
- A box whose figures are a guess is still given a size, which is totaled apart from the rest.
- A new box's number is one more than the highest in the job.

Picks:
- `b` lists the stock for the box's kind, as my limits give it. Its answer starts blank, even if the box
  has a pick. `22.50` is the same size as `22.5`. After a refusal the question stays open.
- Picking a size, or handing it back, is one change to undo. An answer that leaves the pick as it was
  isn't a change.
- `b` takes a size that's too small. Such a pick is set aside even if the box's need is only a guess.
- The star is shown in the boxes' table and under the plan, but not in the totals. A line above the table
  then says what it means.
- A pick doesn't settle a guess. Such a box is shown as `1-gang 22.5 cu in*?`, and is totaled with the
  guesses.
- A pick stays with its box, and goes when that's deleted.
- A box becomes another kind when a switch is added or taken away, or an appliance goes between 120 V and
  240 V. Its pick is dropped even if the new kind stocks the same size. One undo takes back a change and
  the dropping of its picks.

The plan's page:
- `n` starts blank, and a blank answer erases the room's name.
- Where a box or the panel would cover a room's name, or leave no blank column beside it, the name is
  drawn one screen row higher, or else one lower. That row has to be clear in the same way, and all of
  the name has to be on the room's own floor there. If neither will do, the name is left off, and only
  the bar gives it. Zoomed in, every box takes two columns, even a junction box.
- Under the plan, a box's line wraps if it's too long for the screen, and never inside a figure. What the
  box holds takes three rows at most, so a very long name is cut short.
- Any other line there loses whole words or cables from its end, and ends in `…`. A short screen leaves
  out whole rows.

Tables:
- The boxes' table gives an appliance's name, load and supply after its room, so that the sizes stay in
  sight. Under the plan, they get a line of their own.
- The lines above a table scroll sideways with it. If they're too tall for the screen, they move up as
  you move down the table.

Files:
- A key that the program hasn't reached isn't a change yet, and is dropped at a signal.
- A blank job has no file until its first change. Undo goes back as far as when the job was opened.
- A save fails if another program's save of the same file holds it up for a fifth of a second.

Rescue copies:
- After a save to the job's own file fails, both it and the rescue copy are tried again every quarter of
  a second. Once the own file is saved, the warning goes and the copy is left as it is.
- A job that's been saved isn't watched or rescued. If somebody then changes or deletes its file,
  nothing is noticed until the next change.
- The copy of `lot.json` or `lot` is `lot.rescue-1.json` in the same folder, or has the lowest number
  whose name nothing there has. If the job's name is a link, that's the link's folder. There's no copy
  if its name would be too long for the disk.
- One running program keeps to one copy, even if its own file has worked in between, and never deletes
  one. If somebody changes, deletes or protects that copy, the next try starts another, without
  waiting for a change to the job.
- The warning says why the job's own file isn't saved, and leaves out its folder. If no copy holds the
  job, it says so, and why.
- If the last save fails, the exit code is 1, unless a signal ended the program. The error names the
  copy if that holds the job as it stands. Otherwise the job is printed as JSON, which can be put in a
  file and opened.
