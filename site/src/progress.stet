// The best result for each puzzle, which the browser keeps from one visit to the next.
import json { Json }

import ./puzzles { Stars, Win }
import ./recipes { book }

// A recipe in the book is kept under its title, and a special under a name that has its date.
pub type Progress { best: Map<Text, Stars> = Map() }
  // No method ever takes a star away.
  claim every method {
    every title, stars in old @best { @best.get(title) is some(now) and now >= stars }
  }

pub Progress is Json

pub fn Progress.new() -> Progress { Progress {} }

// Reads what the browser kept. A result that makes no sense is left out, so that it doesn't cost
// the others their stars, and a name that's there twice keeps the better. This is none if the text
// has no results to be found.
pub fn Progress.from_saved(text: Str) -> Progress? {
  if json.try_decode<Progress>(text) is some(whole) { return whole }

  lenient = json.Options { allow_duplicates: true, keep_deeper_raw: true }
  doc = json.parse_with(text, lenient) catch _ { return none }
  results = doc.at("best").entries() catch _ { return none }
  var best = Map<Text, Stars>()
  for entry in results {
    if entry.value.as_int() is some(number) and Stars.of(number) is some(stars) {
      best[entry.name] = max(best.get(entry.name) else stars, stars)
    }
  }

  Progress { best }
}

// This is 0 for a recipe that hasn't been made yet.
pub fn Progress.stars_of(self, title: Str) -> Int {
  claim if @best.get(title) is some(stars) { result == stars } else { result == 0 }

  @best.get(title) else 0
}

pub fn Progress.record(edit self, title: Str, win: Win) {
  // A worse result never replaces a better one, and nothing else is touched.
  claim @stars_of(title) == max(old @stars_of(title), win.stars)
  claim every other: Text { other == title or @best.get(other) == (old @best).get(other) }

  if win.stars > @stars_of(title) { @best[title] = win.stars }
}

// Takes the better of the two results for each puzzle.
pub fn Progress.merge(edit self, other: Progress) {
  claim every title: Text {
    @stars_of(title) == max(old @stars_of(title), other.stars_of(title))
  }

  for title, stars in other.best {
    if stars > @stars_of(title) { @best[title] = stars }
  }
}

pub const receipt_prefix = "pink-purple-green.won."

// A receipt is a key in storage whose name holds a whole result. So two tabs write to the same one
// only if they have the same thing to say.
fn receipt_for(title: Str, stars: Stars) -> Text { "{receipt_prefix}{stars}.{title}" }

pub fn Progress.receipts(self) -> List<Text> {
  claim every title, stars in @best { result.has(receipt_for(title, stars)) }
  claim every key in result { key.starts_with(receipt_prefix) }

  @best.map((title, stars) => receipt_for(title, stars))
}

// Adds the stars of any receipts that are among these keys.
pub fn Progress.redeem(edit self, keys: [Text]) {
  // No receipt is outdone by a worse one, whatever their order.
  claim every title: Text {
    every stars: Stars {
      if keys.has(receipt_for(title, stars)) { @stars_of(title) >= stars }
    }
  }

  // No star is added without one.
  claim every title, stars in @best {
    (old @best).get(title) == stars or keys.has(receipt_for(title, stars))
  }

  for key in keys {
    (title, stars) = read_receipt(key) else continue
    if stars > @stars_of(title) { @best[title] = stars }
  }
}

fn read_receipt(key: Str) -> (Text, Stars)? {
  claim if result is some((title, stars)) { key == receipt_for(title, stars) }
  claim every title: Text {
    every stars: Stars {
      if key == receipt_for(title, stars) { result == some((title, stars)) }
    }
  }

  rest = try key.strip_prefix(receipt_prefix)
  if rest.strip_prefix("1.") is some(title) { return (title, 1) }
  if rest.strip_prefix("2.") is some(title) { return (title, 2) }
  (try rest.strip_prefix("3."), 3)
}

pub fn Progress.stars_in_book(self) -> Int { book.sum(recipe => @stars_of(recipe.title)) }

// The position in the book of the first recipe that's still to be made.
pub fn Progress.first_unmade(self) -> Int? {
  book.find_where(recipe => @stars_of(recipe.title) == 0)
}
