// What scenes use to work the page, and to read it back.
import test_tabs { BrowserTab, css }

pub fn pick(tab: BrowserTab, lines: [Text]) {
  for line in lines { tab.click("Pick {line}") }
}

// Lifts a line by its handle, and moves it with the keys. A negative number of places is upward.
pub fn carry(tab: BrowserTab, handle: Str, places: Int) {
  tab.press_in(handle, "space")
  for _ in 0..places.abs() {
    tab.press(if places < 0 { "up" } else { "down" })
  }

  tab.press("space")
}

// The program that a learner is putting together.
pub fn program(tab: BrowserTab) -> List<Text> { tab.texts(css(".placed .line")) }

// The line that's pointed to, whether it's in her program or in her pile.
pub fn pointed_out(tab: BrowserTab) -> List<Text> { tab.texts(css(".pointed-out .line")) }

// The number of the line that's marked in her program.
pub fn marked_numbers(tab: BrowserTab) -> List<Text> { tab.texts(css(".pointed-out .line-number")) }

// Counts from 1, as CSS does.
pub fn table_column(tab: BrowserTab, number: Int) -> List<Text> {
  tab.texts(css("tbody tr > :nth-child({number})"))
}
