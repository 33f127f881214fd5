// The best result for each puzzle, which the browser keeps from one visit to the next.
import json { Json }

import ./puzzles { Stars }
import ./recipes { book }

// A recipe in the book is kept under its title, and a special under a name that has its date.
pub data Progress { best: Map<Text, Stars> = Map() }
pub Progress is Json

// This is 0 for a recipe that hasn't been made yet.
pub fn Progress.stars_of(self, title: Str) -> Int { @best.get(title) else 0 }

pub fn Progress.record(edit self, title: Str, stars: Stars) {
  // A worse result never replaces a better one, and nothing else is touched.
  claim @stars_of(title) == max(old @stars_of(title), stars)
  claim every other: Text { other == title or @best.get(other) == (old @best).get(other) }

  if stars > @stars_of(title) { @best[title] = stars }
}

pub fn Progress.stars_in_book(self) -> Int { book.sum(recipe => @stars_of(recipe.title)) }

// The position in the book of the first recipe that's still to be made.
pub fn Progress.first_unmade(self) -> Int? {
  book.find_where(recipe => @stars_of(recipe.title) == 0)
}
