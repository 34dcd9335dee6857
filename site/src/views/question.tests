import test_tabs { css, open_tab }
import ../pattern/outlines { closed_paths }
import ../rules/questions { Sign }
import ../solid/examples { example_of }

with test_tabs

test "each new question takes the focus" {
  tab = open_tab("/")
  tab.click("A closed box")
  expect tab.is_focused(css("h2"))
}

test "every reply to every question has a drawing" {
  tab = open_tab("/")
  for question in Question.all {
    expect tab.has_text(css("h2"), question.text)
    expect tab.count(css(".choice > svg:has(path)"))
      == Sign.all.count(sign => sign.question == question)
    tab.click("Can't tell")
  }
}

test "each drawing goes with its own reply" {
  tab = open_tab("/?answers=glued_top")
  expect tab.texts(css(".choice:has(.inner[d^='M8 72h98'])")) == ["Two long flaps, right across"]
  tab.visit("/?answers=open_tray")
  expect tab.texts(css(".choice:has(.crease)")) == ["Slanting creases at the corners"]
  tab.visit("/?answers=tucked_under")
  expect tab.texts(css(".choice:has(.marked)")) == ["A tab with a peg hole"]
}

test "each carton that's drawn on a reply is that reply's example" {
  set_time_limit(120s)
  tab = open_tab("/")
  for question in Question.all {
    for sign in Sign.all.filter(it => it.question == question) {
      scene = example_of(sign) else continue
      boards = scene.patches().map(patch => ":has(.board[d='{closed_paths(patch.loops)}'])")
      no_more = ":has(g:nth-child({boards.size}):last-child)"
      expect tab.texts(css(".choice" + boards.join("") + no_more)) == [sign.label]
    }

    tab.click("Can't tell")
  }
}

test "a reopened question offers what the earlier answers allow, whatever the later ones say" {
  tab = open_tab("/?answers=box.side_seam.tucked_top.locked_under")
  tab.click("Change Top")
  expect tab.texts(css("h2")) == ["3. How does the top close?"]
  expect tab.texts(css(".choice")) == ["A lid that tucks in", "A flap that is glued down"]
}

test "the flaps are opened before a seam is split, and splitting comes with a warning" {
  tab = open_tab("/?answers=box.side_seam.tucked_top")
  tab.click("Several flaps that interlock")
  expect tab.texts(css("h2")) == ["5. What is the floor like from inside?"]
  expect tab.texts(css("[aria-current=step]")) == ["Flaps open"]
  expect not tab.is_visible("This will damage the sample.")
  tab.click("Can't tell")
  expect tab.texts(css("[aria-current=step]")) == ["Seam split"]
  expect tab.is_visible("This will damage the sample.")
  expect tab.texts(css(".choice")) == ["Falls into four shaped flaps", "Stays glued in two pairs"]
  tab.click("Stays glued in two pairs")
  expect tab.texts(css("h2")) == ["Crash-lock bottom"]
}

test "she isn't told to peel a glued bottom when only one style that's left has one" {
  tab = open_tab("/?answers=box.side_seam.tucked_top.cant_tell-underside.no_peg_hole.no_hinges")
  while not tab.is_visible("This will damage the sample.") { tab.click("Can't tell") }
  expect tab.texts(css(".field li:not(.out)"))
    == ["Snap-lock bottom", "Crash-lock bottom", "Tuck and seal"]
  expect tab.texts(css(".choice"))
    == ["Falls into four shaped flaps", "Stays glued in two pairs", "Stays glued in one stack"]
}

test "before a tear, she's offered a second look at a question whose replies have changed" {
  // She's holding an economy seal end, but took its top for a tuck.
  tab = open_tab("/?answers=box.side_seam.tucked_top.cant_tell-underside.no_peg_hole.no_hinges")
  expect tab.texts(css(".choice")) == ["Two long flaps, right across", "No end is a glued panel"]
  for target in ["Can't tell", "Change Top", "A flap that is glued down"] { tab.click(target) }
  expect tab.is_visible("This will damage the sample.")
  expect tab.texts(css(".damage a")) == ["Seen edge on, is the glued end double all the way?"]
  tab.click(css(".damage a"))
  tab.click("The inner flap stops short")
  expect tab.texts(css("h2")) == ["Economy seal end"]
}

test "a change that opens a harmless question takes back the request to tear" {
  tab = open_tab("/?answers=box.side_seam.glued_top.cant_tell-end_edge")
  expect tab.is_visible("This will damage the sample.")
  tab.click("Change Top")
  tab.click("Can't tell")
  expect tab.is_visible("Changed. No other answer was lost.")
  expect tab.texts(css("h2")) == ["5. What does the underside look like?"]
  expect not tab.is_visible("This will damage the sample.")
}

test "reopening a tearing question doesn't ask for a tear while a harmless one is left" {
  tab = open_tab("/?answers=box.side_seam.glued_top.cant_tell-end_edge.cant_tell-inner_flap")
  tab.click("Change Inner flap")
  expect tab.has_text(css(".question"), "blunt knife")
  tab.click("Change Top")
  tab.click("Can't tell")
  tab.click("Change Inner flap")
  expect tab.is_visible("Don't tear anything for this.")
  expect not tab.has_text(css(".question"), "blunt knife")
}

test "reopening a tearing question doesn't ask for a tear once earlier answers name the carton" {
  tab = open_tab("/?answers=glued_top.stepped_edge.cant_tell-inner_flap")
  tab.click("Change Inner flap")
  expect tab.is_visible("Don't tear anything for this.")
}

test "reopening a tearing question doesn't ask for a tear once a later answer names the carton" {
  tab = open_tab("/")
  while not tab.is_visible("Stays glued in two pairs") { tab.click("Can't tell") }
  tab.click("Stays glued in two pairs")
  expect tab.texts(css("h2")) == ["Crash-lock bottom"]
  tab.click("Change Inner flap")
  expect tab.texts(css(".damage strong")) == ["Don't tear anything for this."]
  expect not tab.has_text(css(".question"), "blunt knife")
}
