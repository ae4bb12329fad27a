// Ready-made pieces to start from.
import ./music/line { read_line }
import ./music/progression { ChordBeats, Progression }
import ./music/time { Tempo }
import ./piece { DiverNumber, Piece }
import ./sea/route { Route }
import ./sea/vector { Vector }

pub table Scene | title: Str    | blurb: Str {
  first_light   | "First Light" | "Two divers, and four warm chords"
  slow_tide     | "Slow Tide"   | "One diver, one long figure of eight"
  carousel      | "Carousel"    | "Three rings that turn against each other"
  night_dive    | "Night Dive"  | "A crowded sea in a minor key"
  still_water   | "Still Water" | "No divers, so that you can draw your own"
}

pub fn Scene.piece(self) -> Piece {
  var piece = match self {
    :first_light => compose("Dadd9 Bm7 Gmaj7 Asus4", 8, 66)
    :slow_tide => compose("Fmaj7 Cadd9", 16, 54)
    :carousel => compose("C6 E7 Am7 Fmaj7 Dm7 G7", 4, 76)
    :night_dive => compose("Cm7 A♭maj7 E♭add9 B♭sus4 Gm", 8, 58)
    :still_water => compose("C Am F G", 8, 60)
  }

  for route in @routes() { piece.add_diver(route) }
  piece
}

fn Scene.routes(self) -> List<Route> {
  match self {
    :first_light => [figure_of_eight(400.0, 150.0), oval(600.0, 90.0, 240.0)]
    :slow_tide => [figure_of_eight(420.0, 120.0)]
    :carousel => [oval(370.0, 170.0, 170.0), oval(600.0, -170.0, 170.0), oval(830.0, 170.0, 170.0)]
    :night_dive => [
      oval(400.0, 240.0, 190.0),
      oval(800.0, -240.0, 190.0),
      figure_of_eight(440.0, 80.0),
      oval(600.0, 70.0, 260.0),
    ]
    :still_water => []
  }
}

fn compose(line: Str, chord_beats: ChordBeats, tempo: Tempo) -> Piece {
  chords = read_line(line) catch _ { panic("a scene only uses chords that exist") }
  Piece(Progression.of(chords, chord_beats), tempo)
}

// Each diver has a different one, so that no two of them swim in step.
pub fn ready_made_route(number: DiverNumber) -> Route {
  match number {
    1 => oval(600.0, 380.0, 70.0)
    2 => oval(560.0, -80.0, 260.0)
    3 => oval(400.0, 230.0, 130.0)
    4 => oval(790.0, -150.0, 220.0)
    5 => figure_of_eight(-300.0, 230.0)
  }
}

// With a negative width, it runs counterclockwise.
fn oval(x: F64, half_width: F64, half_height: F64) -> Route {
  Route.oval(Vector { x, y: 330.0 }, half_width, half_height)
}

fn figure_of_eight(half_width: F64, half_height: F64) -> Route {
  Route.traced(turn => Vector {
    x: 600.0 + half_width * turn.cos(),
    y: 330.0 + half_height * (2.0 * turn).sin(),
  })
}
