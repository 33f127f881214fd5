// The keyboard's commands. One list feeds both the keys and the help.
import widgets/shortcuts { Command }

import ./workbench { workbench }

pub type Move =
  | left
  | right
  | larger
  | smaller
  | lemon
  | soda
  | pour
  | undo
  | start_over
  | take_out(place: Size)

pub const commands: List<Command<Move>> = [
  Command { id: :left, label: "Aim left", keys: "left" },
  Command { id: :right, label: "Aim right", keys: "right" },
  Command { id: :larger, label: "A larger drop", keys: "up" },
  Command { id: :smaller, label: "A smaller drop", keys: "down" },
  Command { id: :lemon, label: "Lemon juice", keys: "l" },
  Command { id: :soda, label: "Soda water", keys: "s" },
  Command { id: :pour, label: "Drop", keys: "d" },
  Command { id: :undo, label: "Undo", keys: "z" },
  Command { id: :start_over, label: "Start over", keys: "r" },
  Command { id: :take_out(0), label: "Take out drop 1", keys: "1" },
  Command { id: :take_out(1), label: "Take out drop 2", keys: "2" },
  Command { id: :take_out(2), label: "Take out drop 3", keys: "3" },
  Command { id: :take_out(3), label: "Take out drop 4", keys: "4" },
  Command { id: :take_out(4), label: "Take out drop 5", keys: "5" },
]

// Whether the move is made again while its key is held. The others are made once for each press.
pub fn Move.repeats(self) -> Bool { self is :left | :right | :larger | :smaller }

pub fn perform(bench: workbench, move: Move) {
  match move {
    :left => bench.aim(bench.loaded.mark - 1)
    :right => bench.aim(bench.loaded.mark + 1)
    :larger => bench.resize(bench.loaded.units + 1)
    :smaller => bench.resize(bench.loaded.units - 1)
    :lemon => bench.choose(:lemon)
    :soda => bench.choose(:soda)
    :pour => bench.pour()
    :undo => bench.undo()
    :start_over => bench.start_over()
    :take_out(place) => bench.take_out(place)
  }
}
