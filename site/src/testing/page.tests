// What the page tests share: steps that she takes, and ways to read the screen.
import test_tabs { BrowserTab, css }
import ../rules/questions { Question }
import ../rules/styles { Style }
import ../rules/traits { sign_of }

// These are written out again, so that a slip in the page's own words is noticed.
pub const warning = "Don't copy this pattern as it stands."
pub const not_named = "The key hasn't named this style for your sample."
pub const lining_note = "Glue the header lining on the unprinted side."

// The address of a sample whose every answer is the style's.
pub fn address_naming(style: Style) -> Text {
  "/?answers=" + Question.all.map(question => "{sign_of(question, style).name}").join(".")
}

// One of the buttons under a field mark, such as Floor's "Differs".
pub fn mark_button(topic: Str, label: Str) -> Text {
  css("[aria-label='{topic}'] button", text: label)
}

pub fn draw_at(tab: BrowserTab, width: Str, depth: Str, height: Str, board: Str) {
  for (label, text) in [("Width", width), ("Depth", depth), ("Height", height), ("Board", board)] {
    tab.type(label, text)
  }

  tab.click("Draw it")
}

// What is in Width, Depth, Height and Board.
pub fn fields(tab: BrowserTab) -> List<Text> {
  ["Width", "Depth", "Height", "Board"].map(label => tab.value(label))
}

pub fn problems(tab: BrowserTab) -> List<Text> { tab.texts(css(".problems p")) }

// The numbers on the dimension lines.
pub fn figures(tab: BrowserTab) -> List<Text> { tab.texts(css(".dimension text")) }

// The paragraphs under the flat pattern.
pub fn caption(tab: BrowserTab) -> List<Text> { tab.texts(css(".pattern figcaption p")) }
