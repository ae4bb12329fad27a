import ../helpers { piece_of }
import ../scenes { Scene }

test "a piece can be recorded as many times as fit in five minutes" {
  longest = [
    Scene.first_light.piece(), piece_of(5, 4, 60), piece_of(8, 16, 40), piece_of(1, 4, 100),
  ].map(piece => Plan(piece, most_times(piece)))
  expect longest.map(plan => plan.times) == [10, 15, 1, 125]
  expect longest.map(plan => plan.seconds().round_to(2)) == [290.91, 300.0, 192.0, 300.0]
}

// At 66 beats a minute, the second chord begins at pulse 14,400, which is in step 219.
test "the step in which a chord begins is moved to its first beat, and no other is moved" {
  plan = Plan(Scene.first_light.piece(), 1)
  expect [0, 1, 218, 219, 220].map(step => plan.time_of(step)) == [0, 66, 14_388, 14_400, 14_520]
  on_the_step = Plan(Scene.still_water.piece(), 1)
  expect [239, 240, 241].map(step => on_the_step.time_of(step)) == [14_340, 14_400, 14_460]
}
