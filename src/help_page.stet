// The page that lists the keys.
part of view

const help_text = """
  MOVE     arrows     One square, which is 6 inches
           Shift      With an arrow, 2 feet. So are Home, End, Page Up and Down
           Tab z      To the next box (Shift-Tab goes back), or zoom out or in
  HOUSE    w d e      Walls, doorway or erase: move to the far end, and Enter
                      Walls drawn corner to corner make a room
           n k        Name the room, or exempt it from the spacing rule
  BOXES    o s        An outlet or a switch, on the square in front of a wall
                      Another s puts one more switch in the same box
           f          An appliance: set or change its name, load and supply
           l j p      A lamp, a junction box or the panel
           m r x      Move it, turn it to a corner's other wall, or delete it
           b          Pick a box's size. A blank answer hands the choice back
  CIRCUITS [ ]        Choose the circuit that new boxes join
           a A        Put this box in it, or every box in a rectangle
           n r t      On page 3: name, rating, or two-pole for 240 V and back
  LAMPS    < > G      Choose the group that new lamps and switches join, or
                      start one. Two switches in a group work it from two places
           g          Put this lamp or switch in it
  RUNS     c          Start at a box, Space at each bend, Enter at the next box
           h          A home run, from the panel to this box
  JOB      u U X      Undo, redo, or clear all the wiring and keep the house
           q P        Quit, or quit and print. The job is saved as you go
  """

fn help_page() {
  lines = help_text.lines()
  ui.scroll_list("help", lines.size, index => ui.label(lines[index]))
  ui.label("×× is wall that no outlet reaches. A red, underlined box has a flag.", style: Style {
    dim: true,
  })
}
