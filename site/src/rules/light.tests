fn reflecting_only(from: Wavelength, to: Wavelength) -> Color {
  color_of(Wavelength.all.map(light => if Int(from) <= Int(light) <= Int(to) { 1.0 } else { 0.0 }))
}

test "a surface that reflects evenly is black, gray or white" {
  expect color_of([0.0; 16]) == colors.rgb(0, 0, 0)
  expect color_of([0.5; 16]) == colors.rgb(188, 188, 188)
  expect color_of([1.0; 16]) == colors.rgb(255, 255, 255)
}

test "short waves look blue, middling ones green and long ones red" {
  blue = reflecting_only(:nm400, :nm480)
  expect blue.blue() > 240 and blue.red() < 80 and blue.green() < 80
  green = reflecting_only(:nm500, :nm560)
  expect green.green() > 240 and green.red() < 80 and green.blue() < 80
  red = reflecting_only(:nm600, :nm700)
  expect red.red() > 240 and red.green() < 80 and red.blue() < 80
}
