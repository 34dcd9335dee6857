// What a tip calls the style, when it's the lookalike.
table short_name(style: Style) -> Str {
  :reverse_tuck  => "reverse tuck"
  :straight_tuck => "straight tuck"
  :snap_lock     => "snap lock"
  :crash_lock    => "crash lock"
  :full_seal     => "full overlap"
  :economy_seal  => "economy end"
  :six_corner    => "six-corner"
  else           => style.title
}

fn plainly(words: Str) -> Text { words.lower_ascii().replace("-", " ") }

test "each tip names the lookalike that's drawn beside it, and no third style" {
  style = each(Style.all)
  tip = plainly(how_to_tell(style))
  named = Style.all.filter(other => other != style and tip.contains(plainly(short_name(other))))

  // Without their flaps the two seal ends are the same, so the sleeve's tip doesn't say which.
  if style == :sleeve {
    expect named == [] and tip.contains("a seal end") and lookalike_of(style) == :full_seal
  } else {
    expect named == [lookalike_of(style)]
  }
}

// What the tip has to say of the style itself, and of its lookalike.
table gist(style: Style) -> (Str, Str) {
  :reverse_tuck  => ("reverse tuck it arrives at a slit", "straight tuck it arrives at another fold")
  :straight_tuck => ("straight tuck it arrives at another fold", "reverse tuck it arrives at a slit")
  :hang_tab      => ("Here it runs on into the header", "stuck on, the carton under it is a plain")
  :snap_lock     => ("A snap lock has no glue", "A crash lock has two glued tabs")
  :crash_lock    => ("Look for two slanting creases", "A snap lock has neither")
  :tuck_and_seal => ("Here it stops at the glue", "straight tuck it goes down a slit")
  :full_seal     => ("Here two long flaps run right across", "economy end, the inner one gives out")
  :economy_seal  => ("Here the inner flap gives out", "full overlap, both flaps run right across")
  :gable         => ("Here both faces carry a panel", "snap-lock carton, one face has a flat lid")
  :sleeve        => ("A sleeve's are cleanly cut", "half a crease, you have a seal end")
  :four_corner   => ("Here all four are a single cut edge", "roll-end tray two of them are thick")
  :roll_end_tray => ("Here two of them are thick", "four-corner tray all four are a single")
  :six_corner    => ("This one has glued corners", "tuck top, three loose flaps go inside")
  :mailer        => ("Here three loose flaps go inside", "A six-corner lid has glued corners")
}

test "no tip has its two styles the wrong way round" {
  style = each(Style.all)
  (own, other) = gist(style)
  expect how_to_tell(style).contains(own) and how_to_tell(style).contains(other)
}
