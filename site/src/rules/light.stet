// How a surface looks in daylight, given how much of each wavelength it reflects.
import colors { Color }
import math

// The visible spectrum, in steps of 20 nanometers. `daylight` is the CIE's illuminant D65, and x, y
// and z are the sensitivities of its 1931 standard observer.
pub table Wavelength | daylight: F64 | x: F64 | y: F64 | z: F64 {
  nm400              | 82.8          | 0.0143 | 0.0004 | 0.0679
  nm420              | 93.4          | 0.1344 | 0.0040 | 0.6456
  nm440              | 104.9         | 0.3483 | 0.0230 | 1.7471
  nm460              | 117.8         | 0.2908 | 0.0600 | 1.6692
  nm480              | 115.9         | 0.0956 | 0.1390 | 0.8130
  nm500              | 109.4         | 0.0049 | 0.3230 | 0.2720
  nm520              | 104.8         | 0.0633 | 0.7100 | 0.0782
  nm540              | 104.4         | 0.2904 | 0.9540 | 0.0203
  nm560              | 100.0         | 0.5945 | 0.9950 | 0.0039
  nm580              | 95.8          | 0.9163 | 0.8700 | 0.0017
  nm600              | 90.0          | 1.0622 | 0.6310 | 0.0008
  nm620              | 87.7          | 0.8544 | 0.3810 | 0.0002
  nm640              | 83.7          | 0.4479 | 0.1750 | 0.0
  nm660              | 80.2          | 0.1649 | 0.0610 | 0.0
  nm680              | 78.3          | 0.0468 | 0.0170 | 0.0
  nm700              | 71.6          | 0.0114 | 0.0041 | 0.0
}

// These are the rows of the matrix that takes XYZ to linear sRGB.
const red_weights = weights(3.2406, -1.5372, -0.4986)
const green_weights = weights(-0.9689, 1.8758, 0.0415)
const blue_weights = weights(0.0557, -0.2040, 1.0570)

// What each wavelength adds to one of the screen's channels. The weights add up to 1, so a surface
// that reflects all light evenly is a neutral gray.
fn weights(x: F64, y: F64, z: F64) -> List<F64> {
  raw = Wavelength.all.map(light => light.daylight * (x * light.x + y * light.y + z * light.z))
  total = math.sum(raw)
  raw.map(weight => weight / total)
}

fn channel(reflected: [F64], channel_weights: [F64]) -> u8 {
  require reflected.size == channel_weights.size

  light = math.dot(reflected, channel_weights).clamp(0.0, 1.0)
  u8((colors.linear_to_srgb(light) * 255.0).round().to_int_clamped(0, 255))
}

// `reflected` has a fraction from 0 to 1 for each Wavelength.
pub fn color_of(reflected: [F64]) -> Color {
  require reflected.size == Wavelength.all.size
  claim never panics

  colors.rgb(
    channel(reflected, red_weights),
    channel(reflected, green_weights),
    channel(reflected, blue_weights),
  )
}
