// The villagers, who have come out to watch and have opinions.
import browser
import math { pi }
import ../pen { Pen, block, disc, line, oval, scatter }
import ../rules/judging { Verdict }
import ./stage { Stage }

data Villager { x: F64, size: F64, coat: Text, skin: Text }

// The first one does the talking, and scene.css puts the speech bubble there.
const villagers = [
  Villager { x: -262.0, size: 1.0, coat: "#e9b949", skin: "#f0c8a4" },
  Villager { x: -226.0, size: 0.72, coat: "#e0674f", skin: "#9c6644" },
  Villager { x: -188.0, size: 1.05, coat: "#7fa8d9", skin: "#6f4630" },
  Villager { x: -142.0, size: 0.95, coat: "#d98fb5", skin: "#e2a880" },
  Villager { x: 170.0, size: 1.0, coat: "#9d8bd6", skin: "#9c6644" },
  Villager { x: 208.0, size: 0.7, coat: "#e9b949", skin: "#e2a880" },
  Villager { x: 250.0, size: 1.08, coat: "#e0674f", skin: "#f0c8a4" },
  Villager { x: 296.0, size: 0.95, coat: "#74c4b4", skin: "#6f4630" },
]

const dark = "#262b3d"

// How many of them cheer.
table fans(verdict: Verdict) -> Int {
  :perfect   => 8
  :invisible => 6
  :close     => 3
  else       => 0
}

pub fn draw_crowd(pen: Pen, stage: Stage, verdict: Verdict?) {
  for x in [-520.0, -385.0, 375.0, 560.0] { draw_sheep(pen, stage, x) }
  for i, villager in villagers {
    // Stepping by 3 spreads the fans along the row.
    is_cheering = verdict is some(given) and i * 3 % villagers.size < fans(given)
    hop = if is_cheering { 9.0 * (stage.seconds * 6.0 + F64(i)).sin().abs() } else { 0.0 }
    pen.save()
    pen.translate(villager.x, -8.0 - 8.0 * scatter(i + 11) - hop)
    pen.scale(villager.size, villager.size)
    draw_villager(pen, villager, is_cheering)
    if stage.sunshine < 0.5 and not is_cheering { draw_umbrella(pen, villager) }
    pen.restore()
  }
}

fn draw_villager(pen: Pen, villager: Villager, is_cheering: Bool) {
  hands = if is_cheering { -36.0 } else { -13.0 }
  for side in [-1.0, 1.0] {
    line(pen, 3.0 * side, 0.0, 3.0 * side, -10.0, 3.0, dark)
    line(pen, 5.0 * side, -23.0, 11.0 * side, hands, 3.2, villager.coat)
  }

  block(pen, -7.0, -28.0, 14.0, 21.0, villager.coat, corner: 5.0)
  disc(pen, 0.0, -34.0, 5.8, dark)
  disc(pen, -1.2 * villager.x.sign(), -32.8, 4.9, villager.skin)
}

fn draw_umbrella(pen: Pen, villager: Villager) {
  line(pen, 11.0, -13.0, 5.0, -48.0, 1.4, dark)
  pen.fill_style = villager.coat
  pen.begin_path()
  pen.ellipse(5, -44, 17, 12, -0.15, pi, 2.0 * pi)
  pen.fill()
}

// The sheep take no interest.
fn draw_sheep(pen: Pen, stage: Stage, x: F64) {
  for leg in [-7.0, 6.0] { line(pen, x + leg, -22.0, x + leg, -13.0, 2.2, dark) }
  for (along, up) in [(-7.0, 26.0), (0.0, 29.0), (7.0, 26.0), (0.0, 24.0)] {
    disc(pen, x + along, -up, 7.0, "#eeeae2")
  }

  nod = 2.5 * (stage.seconds * 1.3 + x).sin()
  oval(pen, x - 14.0 * x.sign(), -22.0 + nod, 4.5, 5.0, dark)
}

// What the village says of a patch. `turn` picks among the remarks, so they don't repeat.
pub fn remark(verdict: Verdict, turn: Int) -> Text {
  remarks: List<Text> = match verdict {
    :perfect => ["Was there ever a hole?", "Better than the original!", "I may cry."]
    :invisible => ["Which bit did they do?", "Lovely work, that.", "I can't see the join!"]
    :close => ["Fine, if you squint.", "It'll fade in.", "I've seen worse."]
    :patchy => ["Is that the undercoat?", "Well, it's a color.", "The sheep have noticed."]
    :eyesore => ["Bring back the storm!", "Don't look, children.", "I preferred the hole."]
  }

  remarks[turn % remarks.size]
}
