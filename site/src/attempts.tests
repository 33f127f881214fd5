import ./playing { lemon, soda }
import ./recipes { book }

const first_puzzle = book[0].puzzle

test "an attempt is read from the text that's kept for it" {
  text = `{"drops":[{"liquid":"soda","units":12,"mark":3},{"liquid":"lemon","units":1,"mark":67}],"was_hinted":true}`
  attempt = Attempt.from_saved(text, first_puzzle)
  expect attempt == Attempt { drops: [soda(12, 3), lemon(1, 67)], was_hinted: true }
  expect attempt.to_saved() == text and attempt.pours(first_puzzle).left() == 0
}

test "text that isn't an attempt gives a fresh one" {
  text = each("", "soup", "null", "[]", `{}`, `{"drops":3,"was_hinted":true}`, `{"drops":[{"liq`)
  expect Attempt.from_saved(text, first_puzzle) == fresh
}

test "one impossible drop, or one too many, gives a fresh attempt and not a part of the old one" {
  good = `{"liquid":"lemon","units":4,"mark":25}`
  rest = each(
    `{"liquid":"milk","units":4,"mark":25}`,
    `{"liquid":"soda","units":0,"mark":25}`,
    `{"liquid":"soda","units":13,"mark":25}`,
    `{"liquid":"soda","units":4,"mark":2}`,
    `{"liquid":"soda","units":4,"mark":68}`,
    `{"liquid":"soda","units":4}`,
    "null",
    "{good},{good}",
  )

  text = `{"drops":[` + "{good},{rest}" + `],"was_hinted":true}`
  expect Attempt.from_saved(text, first_puzzle) == fresh
}
