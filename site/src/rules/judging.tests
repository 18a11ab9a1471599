fn gray(level: u8) -> Color { colors.rgb(level, level, level) }

test "a score falls as the colors move apart" {
  // In Oklab, these grays have lightnesses of 0.600, 0.603, 0.640 and 0.782.
  expect score(gray(128), gray(128)) == 100
  expect score(gray(129), gray(128)) == 98
  expect score(gray(140), gray(128)) == 80
  expect score(gray(184), gray(128)) == 9
  expect score(gray(255), gray(0)) == 0
}

test "a wrong hue costs points, even at the right lightness" {
  expect score(colors.oklab(0.7, 0.03, 0.04), colors.oklab(0.7, 0.0, 0.0)) == 75
}

test "the smallest difference isn't perfect" {
  expect score(colors.rgb(1, 200, 200), colors.rgb(0, 200, 200)) == 99
}

test "the verdict changes at 50, 75, 90 and 100" {
  expect [0, 49, 50, 74, 75, 89, 90, 99, 100].map(points => verdict(points).name).join(" ")
    == "eyesore eyesore patchy patchy close close invisible invisible perfect"
}

test "an average is rounded down" {
  expect average([]) is none
  expect average([100, 100, 99]) == 99
  expect average([20, 90, 70]) == 60
}
