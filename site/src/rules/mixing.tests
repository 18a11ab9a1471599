// These colors were worked out separately, in Python, with floats throughout.
test "a paint by itself has the color that its curve gives" {
  expect can_color(:cloud) == colors.rgb(247, 247, 247)
  expect can_color(:primrose) == colors.rgb(248, 240, 82)
  expect can_color(:poppy) == colors.rgb(236, 73, 50)
  expect can_color(:thunder) == colors.rgb(0, 95, 171)
}

test "a mixture has the color that the law gives" {
  expect mix([:primrose, :primrose, :primrose, :puddle]) == colors.rgb(154, 217, 109)
  expect mix([:marigold, :foxglove, :marigold, :cloud]) == colors.rgb(234, 108, 64)
}

test "blue and yellow make green, where mixed lights would make gray" {
  green = mix([:puddle, :primrose])
  expect green.green() > green.red() + 50 and green.green() > green.blue() + 50
}

test "a strong blue swamps a weak yellow" {
  even = mix([:thunder, :primrose])
  expect even.blue() > even.green() and even.red() < 20

  mostly_yellow = mix(List.filled(15, Pigment.primrose) + [Pigment.thunder])
  expect mostly_yellow.green() > mostly_yellow.blue()
}

test "a mixture reflects no more of any light than its brightest paint, nor less than its darkest" (
  first: Pigment,
  rest: List<Pigment>,
) {
  scoops = [first] + rest
  for i, reflected in spectrum(scoops) {
    alone = scoops.map(scoop => spectrum([scoop])[i])
    expect alone.any(it => it <= reflected) and alone.any(it => it >= reflected)
  }
}

test "any multiple of a recipe makes the same color" (first: Pigment, rest: List<Pigment>) {
  scoops = [first] + rest
  times = each(2, 3, 7)
  expect mix(scoops.flat_map(scoop => List.filled(times, scoop))) == mix(scoops)
}
