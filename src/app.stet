// The editor's state, and what each command does to it. This module knows nothing about the screen.
import ./grid { Area, Point, Side }
import ./plan { Plan }

pub table Stroke | title: Str {
  walls          | "Walls"
  doorway        | "Doorway"
  erase          | "Erase"
}

// A command that has been started at one square, and will be finished at another.
pub type Tool = idle | stroke(Stroke, from: Point)

pub type App {
  pub readonly plan: Plan,
  pub readonly cursor: Point = Point { x: 0, y: 0 },
  pub readonly tool: Tool = :idle,
}

pub fn App.new() -> App { App { plan: Plan.new() } }

pub fn App.move_cursor(edit self, side: Side, squares: Int) {
  target = @cursor.step(side, squares)
  if target.is_on_sheet() { @cursor = target }
}

pub fn App.start_stroke(edit self, stroke: Stroke) { @tool = :stroke(stroke, @cursor) }

pub fn App.cancel_tool(edit self) { @tool = :idle }

pub fn App.finish_tool(edit self) {
  match @tool {
    :idle => {}
    :stroke(stroke, from) => {
      area = Area.between(from, @cursor)
      match stroke {
        :walls => @plan.build_walls(area)
        :doorway => @plan.open_doorway(area)
        :erase => @plan.erase(area)
      }
    }
  }

  @tool = :idle
}
