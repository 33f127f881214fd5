// Where the page saves things. The keys are spelled out here, and not taken from the code, so that
// a change which would lose what browsers have saved fails the tests.
import test_tabs { BrowserTab, open_blank_tab }

pub const progress_key = "pink-purple-green.progress"
pub const draft_key = "pink-purple-green.draft"
pub const muted_key = "pink-purple-green.muted"

pub fn attempt_key(name: Str) -> Text { "pink-purple-green.attempt.{name}" }

// `result` is the stars and the puzzle's name, as in "3.Fountain".
pub fn receipt_key(result: Str) -> Text { "pink-purple-green.won.{result}" }

// The notice that storage is full.
pub const not_saved = "Your changes couldn't be saved on this device."

// A saved draft with recipe 1's peg, and 10 units of lemon at mark 30.
pub const one_peg_draft = `"0000000000100000000001000a1e"`

// Opens the page in a browser that has saved just this.
pub fn open_with(key: Str, text: Str, address: Str = "/") -> BrowserTab {
  tab = open_blank_tab()
  tab.store(:local, key, text)
  tab.visit(address)
  tab
}
