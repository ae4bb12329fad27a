// The divers' routes, which lie over the sea. Dragging in open water draws one, and dragging a buoy
// moves one.
import widgets/toasts
import ../piece { Diver, DiverNumber }
import ../sea/route { Route }
import ../sea/vector { Vector, sea_height, sea_width }
import ../state/studio
import ./pen { Pen, direction_of }

const nudge_distance = 15.0

// Nothing is changed until the pointer is lifted, so a drag that's cut short leaves no trace.
type Gesture = drawing(stroke: List<Vector>) | moving(number: DiverNumber, from: Vector, to: Vector)

var gesture: Gesture? = none
var pointer_id = 0

// A buoy notes that it was pressed, just before the press reaches the sea.
var pressed_buoy: DiverNumber? = none

pub view Routes() {
  live divers = studio.piece.divers.map(diver => as_dragged(diver))

  <div
    class="routes"
    on.pointerdown={begin(event)}
    on.pointermove={follow(event)}
    on.pointerup={finish(event)}
    on.pointercancel={if event.id == @pointer_id { cancel_gesture() }}
  >
    <svg viewBox="0 0 {sea_width} {sea_height}" preserveAspectRatio="none" aria-hidden="true">
      for diver in @divers { <path class="route" d={outline(diver.route)}/> }
      if @gesture is some(:drawing(stroke)) { <Stroke points={stroke}/> }
      if pen.is_held { <Stroke points={pen.stroke}/> }
    </svg>
    <Pen/>
    for diver in @divers { <Buoy diver={diver}/> }
    if @gesture is none { <p class="hint">{hint()}</p> }
  </div>
}

fn hint() -> Str {
  if studio.piece.free_number() is none {
    "Drag a numbered buoy to move its route."
  } else if pen.is_held {
    pen.instructions
  } else if studio.piece.divers.is_empty() {
    "Draw a loop through the school, and a diver will swim it."
  } else {
    "Draw a loop to add a diver. Drag a buoy to move its route."
  }
}

// The dotted line shows how the loop will be closed.
view Stroke(points: List<Vector>) {
  <polyline class="stroke" points={points.map(point => coordinates(point)).join(" ")}/>
  <path class="route" d="M{coordinates(points[points.size - 1])}L{coordinates(points[0])}"/>
}

view Buoy(diver: Diver) {
  at = diver.route.position_at(0.0)

  <button
    class="buoy plain"
    aria-label="Route {diver.number}. Arrow keys move it, and Delete removes it."
    style.--across="{100.0 * at.x / F64(sea_width)}%"
    style.--down="{100.0 * at.y / F64(sea_height)}%"
    on.pointerdown={@pressed_buoy = diver.number}
    on.keydown={steer(diver.number, event)}
  >
    "{diver.number}"
  </button>
}

fn steer(number: DiverNumber, event: KeyEvent) {
  match event.key {
    "Delete" | "Backspace" => studio.remove_diver(number)
    else => studio.nudge_route(number, (direction_of(event) else return) * nudge_distance)
  }

  event.prevent_default()
}

fn begin(event: PointerEvent) {
  buoy = @pressed_buoy.take()
  is_second_finger = @gesture is not none and event.id != @pointer_id
  if event.button != 0 or is_second_finger { return }
  @pointer_id = event.id
  at = place_of(event)
  if buoy is some(number) {
    @gesture = :moving(number, at, at)
  } else if studio.check_room_for_diver() {
    @gesture = :drawing([at])
  }
}

fn follow(event: PointerEvent) {
  if event.id != @pointer_id { return }
  edit current = @gesture else return
  match edit current {
    :drawing(stroke) => stroke.push(place_of(event))
    :moving(_, _, to) => to = place_of(event)
  }
}

fn finish(event: PointerEvent) {
  if event.id != @pointer_id { return }
  match @gesture.take() else return {
    :drawing(stroke) => if Route.from_stroke(stroke) is some(route) {
      studio.add_diver(route)
    } else {
      toasts.show("Hold and drag to draw a loop for a diver to swim.")
    }
    :moving(number, from, to) => studio.move_route(number, to - from)
  }
}

pub fn cancel_gesture() { @gesture = none }

fn place_of(event: PointerEvent) -> Vector {
  Vector {
    x: event.x * F64(sea_width) / event.width,
    y: event.y * F64(sea_height) / event.height,
  }.kept_in_sea()
}

fn as_dragged(diver: Diver) -> Diver {
  match @gesture {
    some(:moving(number, from, to)) if number == diver.number => Diver {
      ..diver,
      route: diver.route.moved_by(to - from),
    }
    else => diver
  }
}

fn outline(route: Route) -> Text {
  arcs = route.arcs()
  curves = arcs.map(arc => "Q{coordinates(arc.control)} {coordinates(arc.to)}")
  "M{coordinates(arcs[0].from)}{curves.join("")}Z"
}

fn coordinates(point: Vector) -> Text { "{point.x.round_to(1)},{point.y.round_to(1)}" }
