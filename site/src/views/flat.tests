// A page test can't see colors, so these read the style sheets. They don't know which rule wins
// in a browser, which is left to test/paint.mjs.
import colors { Color }
import html/css_syntax { strip_comments }

const flat_css: Str = embed "flat.css"
const page_css: Str = embed "../../style.css"

// The last value that the property is given under just this selector.
fn declared(sheet: Str, selector: Str, property: Str) -> Text {
  var found: Text? = none
  rules = strip_comments(sheet)
  for rule in rules.split('}') {
    (selectors, some(body)) = rule.cut('{') else continue
    if not selectors.split(',').list().any(it => it.trim() == selector) { continue }
    for declaration in body.split(';') {
      (name, some(value)) = declaration.cut(':') else continue
      if name.trim() == property { found = value.trim() }
    }
  }

  found else panic("{selector} has no {property}")
}

fn color_of(value: Str) -> Color {
  (_, some(variable)) = value.cut_text("var(") else {
    return colors.parse(value) else panic("{value} isn't a color")
  }

  color_of(declared(page_css, ":root", variable.cut(')').0))
}

// How much darker than the sheet it looks there, from 0 to nearly 1.
fn darkness(selector: Str, property: Str) -> F64 {
  color = color_of(declared(flat_css, selector, property))
  (color_of("var(--leaf)").to_oklab().0 - color.to_oklab().0) * F64(color.alpha()) / 255.0
}

fn line_width(selector: Str) -> F64 {
  declared(flat_css, selector, "stroke-width").to_float() else panic("it isn't a plain number")
}

test "a pencil line shows, but is much paler and thinner than one in ink" {
  expect 0.2 < darkness(".pencil", "stroke") < 0.75 * darkness(".ink", "stroke")
  expect 0.5 <= line_width(".pencil") <= 0.75 * line_width(".ink")
}

test "an inked panel is filled in, and a penciled one hardly is" {
  expect darkness(".pencil .cut", "fill") < 0.025 and darkness(".ink .cut", "fill") > 0.05
}
