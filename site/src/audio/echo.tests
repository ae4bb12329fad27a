test "an echo is the sum of each sample's own, on its own side, however the blocks are cut" (
  response: List<i8>,
  blocks: List<List<(i8, i8)>>,
) {
  var echo = Echo(response.map(it => F32(it)), blocks.map(it => it.size).max() else 0)
  var dry = List<Int>(), heard = List<F32>()
  for frames in blocks {
    samples = frames.flat_map(((left, right)) => [Int(left), Int(right)])
    var block = samples.map(it => F32(it))
    echo.add_to(edit block)
    dry.extend(samples)
    heard.extend(block)
  }

  for i, sample in heard {
    var expected = dry[i]
    for delay in 0..min(response.size, i / 2 + 1) {
      expected += dry[i - 2 * delay] * response[delay]
    }

    expect F64(sample).is_near(F64(expected), 0.001)
  }
}

// That's 153,600 samples at a level of 0.13 × 0.00125 × 44,100 ÷ 48,000.
test "the hall rings for 3.2 seconds, with a click's echo 24.7 decibels below the click" {
  response = hall(48_000.0)
  expect response.size == 153_600
  expect (10.0 * response.sum(it => F64(it) * F64(it)).log10()).is_near(-24.66, 0.01)
}
