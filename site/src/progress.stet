// The best result for each puzzle, which the browser keeps from one visit to the next.
import json { Json }

import ./puzzles { Stars, Win }
import ./recipes { book }

// A recipe in the book is kept under its title, and a special under a name that has its date.
pub type Progress { best: Map<Text, Stars> = Map() }
  // No method ever takes a star away.
  claim every method {
    every title, stars in old @best { @best.get(title) is some(now) and now >= stars }
  }

pub Progress is Json

pub fn Progress.new() -> Progress { Progress {} }

// Reads what the browser kept. A result that makes no sense is left out, so that it doesn't cost
// the others their stars, and a name that's there twice keeps the better. This is none if the text
// has no results to be found.
pub fn Progress.from_saved(text: Str) -> Progress? {
  if json.try_decode<Progress>(text) is some(whole) { return whole }

  lenient = json.Options { allow_duplicates: true, keep_deeper_raw: true }
  doc = json.parse_with(text, lenient) catch _ { return none }
  results = doc.at("best").entries() catch _ { return none }
  var best = Map<Text, Stars>()
  for entry in results {
    if entry.value.as_int() is some(number) and Stars.of(number) is some(stars) {
      best[entry.name] = max(best.get(entry.name) else stars, stars)
    }
  }

  Progress { best }
}

// This is 0 for a recipe that hasn't been made yet.
pub fn Progress.stars_of(self, title: Str) -> Int {
  claim if @best.get(title) is some(stars) { result == stars } else { result == 0 }

  @best.get(title) else 0
}

pub fn Progress.record(edit self, title: Str, win: Win) {
  // A worse result never replaces a better one, and nothing else is touched.
  claim @stars_of(title) == max(old @stars_of(title), win.stars)
  claim every other: Text { other == title or @best.get(other) == (old @best).get(other) }

  if win.stars > @stars_of(title) { @best[title] = win.stars }
}

// Takes the better of the two results for each puzzle.
pub fn Progress.merge(edit self, other: Progress) {
  claim every title: Text {
    @stars_of(title) == max(old @stars_of(title), other.stars_of(title))
  }

  for title, stars in other.best {
    if stars > @stars_of(title) { @best[title] = stars }
  }
}

pub fn Progress.stars_in_book(self) -> Int { book.sum(recipe => @stars_of(recipe.title)) }

// The position in the book of the first recipe that's still to be made.
pub fn Progress.first_unmade(self) -> Int? {
  book.find_where(recipe => @stars_of(recipe.title) == 0)
}
