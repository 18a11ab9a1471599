// A chart of the light that a mixture reflects, from violet to red, against the target's.
import ../rules/results { Batch }

const width = 150.0
const height = 100.0

// Roughly how the spectrum looks, at even steps from 400 to 700 nanometers.
const hues: List<Literal> = [
  "#7a3fc0", "#3f55e0", "#2aa9d8", "#3fc064", "#d9dc3a", "#f58a2e", "#e5403a", "#b52a35",
]

fn points(reflected: [F64]) -> Text {
  step = width / F64(reflected.size - 1)
  List
    .filled_by(reflected.size, i => {
      "{(F64(i) * step).to_fixed(0)},{(height * (1.0 - reflected[i])).to_fixed(0)}"
    })
    .join(" ")
}

pub view Spectrum(mixed: Batch?, target: Batch) {
  <figure class="spectrum">
    <svg
      viewBox="0 0 {width} {height}"
      preserveAspectRatio="none"
      role="img"
      aria-label="The light that your mix and the target reflect, from violet to red"
    >
      <linearGradient id="hues">
        for i, hue in hues key i {
          <stop offset={F64(i) / F64(hues.size - 1)} stop-color={hue}/>
        }
      </linearGradient>
      <rect width={width} height={height} fill="url(#hues)" opacity="0.14"/>
      if mixed is some(batch) {
        <polygon points="0,{height} {points(batch.reflected)} {width},{height}" fill="url(#hues)"/>
      }
      <polyline points={points(target.reflected)}/>
    </svg>
    <figcaption>
      "The light that your mix doesn't absorb. The dotted line is the target's."
    </figcaption>
  </figure>
}
