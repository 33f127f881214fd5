// Steps and questions that the page's tests share.
import test_tabs { BrowserTab, css, open_tab, wait }

import ./pouring { Drop }
import ./speaker { Speaker, Tone }
import ./wording

pub data QuietSpeaker {}

pub QuietSpeaker is Speaker {
  fn play(self, _tone: Tone) {}
}

// A friend's puzzle on recipe 1's board, made with 10 units of soda at mark 30.
pub const friends_par_one = "/?puzzle=0000000000100000000001010a1e"

// A friend's puzzle on recipe 7's board, made with 2 units of lemon at mark 5, twice, and 2 of soda
// at mark 65, twice. Those miss every peg, so two larger drops can win it too.
pub const friends_par_four = "/?puzzle=0020005000a80154000004000205000205010241010241"

// A test that waits for many drops runs much faster with few frames a second.
pub fn open_slowly(address: Str, browser: Str = "tab", frame_rate: Int = 2) -> BrowserTab {
  tab = open_tab(address, browser: browser)
  tab.set_frame_rate(frame_rate)
  tab
}

// Looks at another tab, and then at this one again.
pub fn switch_tabs(tab: BrowserTab) {
  tab.hide()
  tab.show()
}

// Loads another site, and then has Back wake the page from the browser's cache. A test's browser
// has no such cache, so this sends the events that one would. test/back.mjs tries the real one.
pub fn leave_site_and_wake(tab: BrowserTab, meanwhile: fn()) {
  tab.fire_event(css(".kitchen"), "pagehide")
  meanwhile()
  tab.fire_event(css(".kitchen"), "pageshow")
}

pub fn aimed_mark(tab: BrowserTab) -> Int {
  tab.attribute(css("#picture"), "aria-valuenow")?.to_int() else panic("the dropper has no mark")
}

// Each label over a cup, with the color that it's drawn in.
pub fn forecast(tab: BrowserTab) -> List<Text> {
  var labels = List<Text>()
  for place in 0..7 {
    selector = ".forecast[transform='translate({place * 100 + 50} 596)']"
    for text in tab.texts(css(selector)) {
      labels.push("cup {place + 1} {text} {shade_of(tab, selector)}")
    }
  }

  labels
}

fn shade_of(tab: BrowserTab, selector: Str) -> Text {
  shades = ["pink", "magenta", "purple", "blue", "green"]
  shades.filter(shade => tab.count(css("{selector}.{shade}")) > 0).join(" and ")
}

pub fn point_at_mark(tab: BrowserTab, mark: Int) {
  tab.point_at(css("#picture"), F64(mark * 10), 300.0)
}

pub fn lemon(units: Int, mark: Int) -> Drop { Drop { liquid: :lemon, units, mark } }
pub fn soda(units: Int, mark: Int) -> Drop { Drop { liquid: :soda, units, mark } }

pub fn load(tab: BrowserTab, drop: Drop) {
  tab.click(wording.name_of(drop.liquid))
  tab.type("Size", "{drop.units}")
  while aimed_mark(tab) < drop.mark { tab.click("Aim right") }
  while aimed_mark(tab) > drop.mark { tab.click("Aim left") }
}

// What the controls say is in the dropper.
pub fn loaded(tab: BrowserTab) -> Drop {
  units = tab.value("Size").to_int() else panic("the size isn't a number")
  is_lemon = tab.attribute("Lemon juice", "aria-pressed") == "true"
  if is_lemon { lemon(units, aimed_mark(tab)) } else { soda(units, aimed_mark(tab)) }
}

// Pours each drop, and waits for it to land.
pub fn pour(tab: BrowserTab, drops: [Drop]) {
  for drop in drops {
    load(tab, drop)
    tab.click("Drop")
    wait(2500ms)
  }
}

pub fn hold(tab: BrowserTab, key: Str, repeats: Int, gap: Duration) {
  tab.key_down(key)
  for _ in 0..repeats {
    wait(gap)
    tab.key_repeat(key)
  }

  tab.key_up(key)
}

pub fn poured(tab: BrowserTab) -> Text { tab.texts(css(".tray .poured b")).join(" ") }

// Each drop in the tray with its mark, such as "+8 at 28".
pub fn tray(tab: BrowserTab) -> List<Text> { tab.texts(css(".tray .poured")) }

// The stars of the win that's showing, or 0.
pub fn stars(tab: BrowserTab) -> Int { tab.count(css(".victory .earned")) }

// The best stars so far, which the recipe's card shows.
pub fn stars_on_card(tab: BrowserTab) -> Int { tab.count(css(".recipe-card .earned")) }

// The stars that the book shows for each of these recipes.
pub fn stars_in_book(tab: BrowserTab, numbers: [Int]) -> List<Int> {
  tab.click("Recipes")
  earned = numbers.map(number => tab.count(css("dialog a[href='?recipe={number}'] .earned")))
  tab.click("Close")
  earned
}

pub fn book_total(tab: BrowserTab) -> Text {
  tab.click("Recipes")
  total = tab.texts(css(".total")).join("")
  tab.click("Close")
  total
}

pub fn open_from_book(tab: BrowserTab, number: Int) {
  tab.click("Recipes")
  tab.click(css("dialog a[href='?recipe={number}']"))
}

// The button for a drop in the tray, counting from 1.
pub fn tray_drop(number: Int) -> Text { css(".tray li:nth-child({number}) button") }

// The words of the hint that's showing, where a screen reader would announce them.
pub fn hint(tab: BrowserTab) -> Text { tab.texts(css(".hints [aria-live=polite] > *")).join(" | ") }

pub fn ask(tab: BrowserTab) { tab.click(css(".hints .ghost")) }

// Whether the status line offers to bring back the drops that were cleared.
pub fn offers_drops(tab: BrowserTab) -> Bool {
  tab.has_text(css(".recipe-card [role=status]"), "Undo brings the drops back.")
}

pub const fresh_cups = "0 0 0 0 0 0 0"

pub fn balances(tab: BrowserTab) -> Text { tab.texts(css(".balance")).join(" ") }

pub fn colors(tab: BrowserTab) -> Text {
  List
    .filled_by(7, place => shade_of(tab, ".cup[transform='translate({place * 100 + 50} 0)']"))
    .join(" ")
}

// The colors that the tags ask for.
pub fn tags(tab: BrowserTab) -> Text { tab.texts(css(".order b")).join(" ") }

// All the text that shows, what's in the dropper, and what can be done next.
pub data Sight { text: Text, dropper: Drop, can_undo: Bool, invites_drag: Bool }

pub fn sight_of(tab: BrowserTab) -> Sight {
  Sight {
    text: tab.screen(),
    dropper: loaded(tab),
    can_undo: tab.is_enabled("Undo"),
    invites_drag: tab.is_visible(css(".cue")),
  }
}
