# Notes

## Open questions
- **Is a 6-inch grid fine enough?** The spec gives no precision. A plan is drawn on 6-inch squares,
  a wall is one square thick, and a box sits at the middle of its square.
- **Does every switch box need a neutral?** The spec doesn't say, and it changes the count on a
  switch loop. It's one of the limits, and starts at yes, which never comes out a wire short.
- **Is a breaker more than one pole?** The spec names only outlets, lamps and switches, so every
  circuit is a single-pole one, and no two circuits share a cable or a box.

## Rules that must always hold
1. A stretch of a room's wall is shown as a gap exactly when no outlet is within my limit of it,
   measured along the wall and around corners, and never across a doorway or through a wall.
2. Every device traces back to exactly one breaker, or it's flagged.
3. Each run has the conductors to make the house work: outlets are always live, and each of a
   lamp's switches turns it on and off, whatever the others are set to.
4. A box's count includes every conductor that enters it, with grounds and spares.
5. I'm never told to use a box that's too small for what's in it.
6. My markup isn't lost: it's saved as I go, and never over a file that the program couldn't read
   or that somebody else has changed.
