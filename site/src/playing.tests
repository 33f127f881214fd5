// Steps and questions that the page's tests share.
import test_tabs { BrowserTab, css }

pub fn aimed_mark(tab: BrowserTab) -> Int {
  tab.attribute(css("#picture"), "aria-valuenow")?.to_int() else panic("the dropper has no mark")
}

// Each label over a cup, with the color that it's drawn in.
pub fn forecast(tab: BrowserTab) -> List<Text> {
  var labels = List<Text>()
  for place in 0..7 {
    selector = ".forecast[transform='translate({place * 100 + 50} 596)']"
    for text in tab.texts(css(selector)) {
      labels.push("cup {place + 1} {text} {shade_of(tab, selector)}")
    }
  }

  labels
}

fn shade_of(tab: BrowserTab, selector: Str) -> Text {
  shades = ["pink", "magenta", "purple", "blue", "green"]
  shades.filter(shade => tab.count(css("{selector}.{shade}")) > 0).join(" and ")
}

pub fn point_at_mark(tab: BrowserTab, mark: Int) {
  tab.point_at(css("#picture"), F64(mark * 10), 300.0)
}
