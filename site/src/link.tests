import ./scenes { Scene }

test "a piece comes back from its link" {
  for scene in Scene.all {
    expect piece_in(fragment_for(scene.piece())) == scene.piece()
  }
}

test "a link that's been cut short is refused" {
  fragment = fragment_for(Scene.still_water.piece())
  for length in 0..fragment.size { expect piece_in(fragment[..length]) is none }
}

test "a link to a piece that couldn't have been composed is refused" {
  (from, to) = each(
    (`"tempo":66`, `"tempo":0`),
    (`"chord_beats":8`, `"chord_beats":0`),
    (`"lap_beats":12`, `"lap_beats":0`),
    (`"number":2`, `"number":1`),
    (`"number":2`, `"number":6`),
    (`"id":1`, `"id":0`),
    (`"root":2`, `"root":12`),
    (`"entries":[`, `"entries":[],"others":[`),
    (`[1000,330]`, `[9000,330]`),
  )

  text = json.encode(Scene.first_light.piece())
  expect text.contains(from)
  expect piece_in("piece={codec.base64_url(text.replace(from, to))}") is none
}
