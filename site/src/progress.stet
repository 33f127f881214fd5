// The best result for each puzzle, which the browser keeps from one visit to the next.
import json { Json }

import ./puzzles { Stars, Win }
import ./receipts { read_receipt, receipt_for, receipt_prefix }
import ./recipes { book }

// Each puzzle is kept under its name. A recipe's name is its title, and a special's has its date.
pub type Progress { best: Map<Text, Stars> = Map() }
  // No method ever takes a star away.
  claim every method {
    every name, stars in old @best { @best.get(name) is some(now) and now >= stars }
  }

pub Progress is Json

pub fn Progress.new() -> Progress { Progress {} }

// Reads what the browser kept. A result that makes no sense is left out, so that it doesn't cost
// the others their stars, and a name that's there twice keeps the better. This is none if the text
// has no results to be found.
pub fn Progress.from_saved(text: Str) -> Progress? {
  // Undamaged text is decoded as a Progress, since that's the reading which Stet checks against the
  // types in saved/. It also accepts `{}`, as having no results yet.
  if json.try_decode<Progress>(text) is some(whole) { return whole }

  // Decoding is all or nothing, so damaged text is salvaged one result at a time.
  lenient = json.Options { allow_duplicates: true, keep_deeper_raw: true }
  doc = json.parse_with(text, lenient) catch _ { return none }
  results = doc.at("best").entries() catch _ { return none }
  var salvaged = Progress()
  for entry in results {
    if entry.value.as_int() is some(number) and Stars.of(number) is some(stars) {
      salvaged.keep_better(entry.name, stars)
    }
  }

  salvaged
}

// This is 0 for a recipe that hasn't been made yet.
pub fn Progress.stars_of(self, name: Str) -> Int {
  claim if @best.get(name) is some(stars) { result == stars } else { result == 0 }

  @best.get(name) else 0
}

// The one way that a result is added, whether it's won, salvaged, merged or redeemed.
fn Progress.keep_better(edit self, name: Str, stars: Stars) {
  if stars > @stars_of(name) { @best[name] = stars }
}

pub fn Progress.record(edit self, name: Str, win: Win) {
  // A worse result never replaces a better one, and nothing else is touched.
  claim @stars_of(name) == max(old @stars_of(name), win.stars)
  claim every other: Text { other == name or @best.get(other) == (old @best).get(other) }

  @keep_better(name, win.stars)
}

// Takes the better of the two results for each puzzle.
pub fn Progress.merge(edit self, other: Progress) {
  claim every name: Text {
    @stars_of(name) == max(old @stars_of(name), other.stars_of(name))
  }

  for name, stars in other.best { @keep_better(name, stars) }
}

pub fn Progress.receipts(self) -> List<Text> {
  claim every name, stars in @best { result.has(receipt_for(name, stars)) }
  claim every key in result { key.starts_with(receipt_prefix) }

  @best.map((name, stars) => receipt_for(name, stars))
}

// Adds the stars of any receipts that are among these keys.
pub fn Progress.redeem(edit self, keys: [Text]) {
  // No receipt is outdone by a worse one, whatever their order.
  claim every name: Text {
    every stars: Stars {
      if keys.has(receipt_for(name, stars)) { @stars_of(name) >= stars }
    }
  }

  // No star is added without one.
  claim every name, stars in @best {
    (old @best).get(name) == stars or keys.has(receipt_for(name, stars))
  }

  for key in keys {
    (name, stars) = read_receipt(key) else continue
    @keep_better(name, stars)
  }
}

pub fn Progress.stars_in_book(self) -> Int { book.sum(recipe => @stars_of(recipe.title)) }

// The position in the book of the first recipe that's still to be made.
pub fn Progress.first_unmade(self) -> Int? {
  book.find_where(recipe => @stars_of(recipe.title) == 0)
}
