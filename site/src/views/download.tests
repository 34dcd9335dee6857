import test_tabs { BrowserTab, css, open_tab }
import ../rules/measurements { Measure }
import ../testing/downloads { between, download_button, downloaded_notes }
import ../testing/page { draw_at, fields, figures }

with test_tabs

const draw_first = "Press Draw it first."

// What follows Draw it and Clear measurements.
fn offered(tab: BrowserTab) -> List<Text> { tab.texts(css(".measuring .row > *"))[2..] }

test "there's no download while the fields hold anything but the size that's drawn" {
  set_time_limit(120s)
  tab = open_tab("/?answers=band")
  draw_at(tab, "100", "40", "60", "0.5")
  tab.type("Board", "1")
  expect offered(tab) == [draw_first] and figures(tab) == ["99.5", "39.5", "60"]
  expect tab.address() == "/?answers=band&size=100x40x60x0.5mm"
  tab.type("Board", "0,5")
  tab.type("Width", "100.0")
  expect offered(tab) == [download_button]
  tab.type("Board", "9")
  tab.click("Draw it")
  expect tab.texts(css("label:has([aria-invalid=true])")) == ["Board"]
  expect offered(tab) == [draw_first]
  tab.type("Board", "1")
  tab.click("Draw it")
  expect offered(tab) == [download_button] and figures(tab) == ["99", "39", "60"]
  expect downloaded_notes(tab)[1] == "Width 100 × Depth 40 × Height 60 mm, Board 1 mm"
}

type Step = enter(Measure, u8) | draw | clear | back | other_tray

// Her size, two other ways to write it, another size, and some that one tray or both refuse.
table entries_for(measure: Measure) -> [Str; 6] {
  :width  => ["200", "200.0", " 200 ", "200.01", "", "2000"]
  :depth  => ["150", "150,00", "0150", "160", "100", "150 mm"]
  :height => ["70", "70.", "7e1", "60", "80", "70.001"]
  :board  => ["0.5", "0,5", ".500", "1", "0.05", "9"]
}

fn numbers(texts: [Text]) -> List<F64?> { texts.map(it => it.trim().replace(",", ".").to_float()) }

// The four measurements in "Width 200 × Depth 150 × Height 70 mm, Board 0.5 mm".
fn numbers_in(sentence: Str) -> List<F64?> {
  numbers(Measure.all.map(measure => between(sentence, "{measure.label} ", " ")[0]))
}

test "whatever she does, a download is for the size in the fields, and is there if that's drawn" (
  steps: [Step; 5],
) {
  set_time_limit(5m)
  start = "/?size=200x150x70x0.5mm&plate=four_corner"
  tab = open_tab(start)
  for step in steps {
    match step {
      :enter(measure, pick) => tab.type(measure.label, entries_for(measure)[pick % 6])
      :draw => tab.click("Draw it")
      :clear => tab.click("Clear measurements")
      :back => if tab.address() != start { tab.back() }
      :other_tray => tab.click(css(".lookalike a"))
    }

    typed = numbers(fields(tab))
    match tab.texts(css(".sizes")).first() {
      none => expect offered(tab) == []
      some(drawn) if numbers_in(drawn) != typed => expect offered(tab) == [draw_first]
      else =>
        expect offered(tab) == [download_button] and numbers_in(downloaded_notes(tab)[1]) == typed
    }
  }
}
