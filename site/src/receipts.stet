// A receipt is a key in storage whose own text holds a whole result: the stars, and the puzzle's
// name. So two tabs write to the same one only if they have the same thing to say.
import ./puzzles { Stars }

pub const receipt_prefix = "pink-purple-green.won."

pub fn receipt_for(name: Str, stars: Stars) -> Text { "{receipt_prefix}{stars}.{name}" }

pub fn read_receipt(key: Str) -> (Text, Stars)? {
  claim if result is some((name, stars)) { key == receipt_for(name, stars) }
  claim every name: Text {
    every stars: Stars {
      if key == receipt_for(name, stars) { result == some((name, stars)) }
    }
  }

  // Each number is spelled out, since parsing one would also accept "03" or "+3", which no win
  // writes. The claims allow a result just one spelling.
  rest = try key.strip_prefix(receipt_prefix)
  if rest.strip_prefix("1.") is some(name) { return (name, 1) }
  if rest.strip_prefix("2.") is some(name) { return (name, 2) }
  (try rest.strip_prefix("3."), 3)
}
