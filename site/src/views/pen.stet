// Draws a route with the keys, from corner to corner. It only shows while it has the focus.
import widgets/toasts
import ../sea/route { Route }
import ../sea/vector { Vector, sea_height, sea_width }
import ../state/studio

pub const instructions = "Arrow keys move the pen, Space marks a corner, and Enter closes the loop."

const step_distance = 30.0

var tip = Vector { x: F64(sea_width / 2), y: F64(sea_height / 2) }
var corners = List<Vector>()

pub var is_held = false
pub live stroke = @corners + [@tip]

pub view Pen() {
  <button
    class="pen plain"
    aria-label="Draw a route with the keys"
    aria-description={instructions}
    style.--across="{100.0 * @tip.x / F64(sea_width)}%"
    style.--down="{100.0 * @tip.y / F64(sea_height)}%"
    on.focus={@is_held = true}
    on.blur={@is_held = false}
    on.keydown={steer(event)}
  ></button>
}

// Which way an arrow key points.
pub fn direction_of(event: KeyEvent) -> Vector? {
  match event.key {
    "ArrowLeft" => Vector { x: -1.0 }
    "ArrowRight" => Vector { x: 1.0 }
    "ArrowUp" => Vector { y: -1.0 }
    "ArrowDown" => Vector { y: 1.0 }
    else => none
  }
}

fn steer(event: KeyEvent) {
  match event.key {
    " " => if studio.check_room_for_diver() { @corners.push(@tip) }
    "Enter" => close_loop()
    "Escape" => @corners.clear()
    else => @tip = (@tip + (direction_of(event) else return) * step_distance).kept_in_sea()
  }

  event.prevent_default()
}

fn close_loop() {
  if not studio.check_room_for_diver() { return }
  route = Route.from_stroke(@stroke) else return toasts.show(instructions)
  studio.add_diver(route)
  @corners.clear()
}
