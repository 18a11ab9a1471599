// The keyboard's shortcuts.
import widgets/shortcuts { Command }
import ./game
import ./rules/pigments { Pigment }

pub type Move = pour(Pigment) | take_back | commit | tinker | move_on

pub live commands = match game.phase {
  :pouring => pouring() + [Command { id: Move.commit, label: "Commit and stir", keys: "s" }]
  :reviewing => [Command { id: Move.tinker, label: "Tinker with it", keys: "t" }, moving_on()]
  :tinkering => pouring() + [moving_on()]
  else => List<Command<Move>>()
}

var listener = shortcuts.Listener()

fn pouring() -> List<Command<Move>> {
  var list = List<Command<Move>>()
  for i, can in game.shift.job().cans {
    list.push(Command { id: :pour(can), label: "Pour {can.label}", keys: "{i + 1}" })
  }

  list.push(Command { id: :take_back, label: "Take back the last scoop", keys: "backspace" })
  list
}

fn moving_on() -> Command<Move> { Command { id: :move_on, label: "Move on", keys: "n" } }

pub fn press(event: KeyEvent) {
  move = @listener.press(event, @commands) else return
  match move {
    :pour(pigment) => game.pour(pigment)
    :take_back => game.take_back(game.shift.bucket.last() else return)
    :commit => game.commit()
    :tinker => game.tinker()
    :move_on => game.move_on()
  }
}
