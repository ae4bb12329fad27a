import ../scenes { Scene }

test "a take sings what the page does at each step, from the first beat to the last chord's end" {
  set_time_limit(3m)
  var piece = each(Scene.first_light, Scene.carousel, Scene.still_water).piece()
  piece.progression.chord_beats = 4
  plan = Plan(piece, 2)
  var recorded = Take(plan), played = Performance(piece), reached = 0, step = 0
  while not recorded.is_over() {
    span = recorded.span()
    expect recorded.cue().sounding()
      == played.tones(piece) + played.held(piece).map(life => life.tone)
    expect span.from == reached and span.from < span.until
    expect 0 <= step * piece.tempo - span.from < piece.tempo
    expect [span.from, span.until - 1].all(pulse => plan.chord_at(pulse) == played.chord(piece))
    recorded.step()
    played.step(piece)
    (reached, step) = (span.until, step + 1)
  }

  expect reached == 2 * piece.progression.entries.size * 4 * 1800 and recorded.progress() == 1.0
}
