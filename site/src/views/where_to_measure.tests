import test_tabs { css, open_tab }
import ../testing/page { address_naming }

with test_tabs

test "the drawing of where to measure names the three sizes, and says what's special to the style" {
  (style, words) = each(
    (Style.full_seal, "Depth is front to back. Board is the thickness"),
    (Style.hang_tab, "Height leaves out the header."),
    (Style.gable, "Height leaves out the roof."),
    (Style.six_corner, "along the walls that collapse. Both leave out the lid."),
    (Style.mailer, "along the walls that roll."),
  )
  tab = open_tab(address_naming(style))
  expect tab.texts(css(".where text")) == ["Width", "Depth", "Height"]
  expect tab.has_text(css(".where"), words)
  expect tab.has_text(css(".where"), "Don't tear or unglue anything.")
}
