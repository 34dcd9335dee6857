// Downloads a plate's file, and reads its SVG.
import test_tabs { BrowserTab }

pub const download_button = "Download the pattern"
pub const trial = "Cut a trial before production."

// The file's name and its text.
pub fn downloaded(tab: BrowserTab) -> (Text, Text) {
  tab.click(download_button)
  file = tab.downloads().last() else panic("nothing was saved")
  (file.name, file.text())
}

// Each piece of the text that follows `start`, as far as `end`.
pub fn between(text: Str, start: Str, end: Str) -> List<Text> {
  text.split_text(start).list()[1..].map(rest => "{rest.cut_text(end).0}")
}

pub fn paths(svg: Str, group: Str) -> List<Text> {
  between(between(svg, "<g id=\"{group}\"", "</g>")[0], "<path d=\"", "\"")
}

pub fn notes(svg: Str) -> List<Text> {
  between(svg, "<text ", "/text>").map(line => between(line, ">", "<")[0].replace("&#39;", "'"))
}

pub fn downloaded_notes(tab: BrowserTab) -> List<Text> { notes(downloaded(tab).1) }
