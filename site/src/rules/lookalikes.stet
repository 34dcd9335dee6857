// Which style each is most often taken for, and what tells the two apart.
import ./questions { Question }
import ./styles { Style }
import ./traits { sign_of }

pub table lookalike_of(style: Style) -> Style {
  :reverse_tuck               => :straight_tuck
  :straight_tuck or :hang_tab => :reverse_tuck
  :snap_lock                  => :crash_lock
  :crash_lock or :gable       => :snap_lock
  :tuck_and_seal              => :straight_tuck
  :full_seal                  => :economy_seal
  :economy_seal or :sleeve    => :full_seal
  :four_corner                => :roll_end_tray
  :roll_end_tray              => :four_corner
  :six_corner                 => :mailer
  :mailer                     => :six_corner
}

pub table how_to_tell(style: Style) -> Str {
  :reverse_tuck  => "Put a thumb on the top lid's fold, and run it straight down. On a reverse tuck it arrives at a slit. On a straight tuck it arrives at another fold."
  :straight_tuck => "Put a thumb on the top lid's fold, and run it straight down. On a straight tuck it arrives at another fold. On a reverse tuck it arrives at a slit."
  :hang_tab      => "Follow the back wall upward. Here it runs on into the header without a join. If the hook is stuck on, the carton under it is a plain reverse tuck."
  :snap_lock     => "A snap lock has no glue in its floor, and from below it looks like the back of an envelope. A crash lock has two glued tabs and two slanting creases."
  :crash_lock    => "Look for two slanting creases in the floor, each with a glued tab beside it. A snap lock has neither, and shows a loose tongue in the middle."
  :tuck_and_seal => "Slide a slip of paper into the long edge of the bottom. Here it stops at the glue. On a straight tuck it goes down a slit, into the carton."
  :full_seal     => "Sight along the edge of an end. Here two long flaps run right across. On an economy end, the inner one gives out before halfway."
  :economy_seal  => "Sight along the edge of an end. Here the inner flap gives out before halfway, and leaves a step. On a full overlap, both flaps run right across."
  :gable         => "The floors are the same, so look at the top. Here both faces carry a panel with a hand hole. On a snap-lock carton, one face has a flat lid and the other has nothing."
  :sleeve        => "Look at the rims. A sleeve's are cleanly cut. If they're furry, or show half a crease, you have a seal end that has lost its flaps."
  :four_corner   => "Pinch the top of each wall. Here all four are a single cut edge. On a roll-end tray two of them are thick and folded, and nothing is glued."
  :roll_end_tray => "Pinch the top of each wall. Here two of them are thick and folded. On a four-corner tray all four are a single cut edge, and the corners are glued."
  :six_corner    => "Watch the lid close. This one has glued corners, and comes down outside the walls. On a roll-end tuck top, three loose flaps go inside them."
  :mailer        => "Watch the lid close. Here three loose flaps go inside the walls. A six-corner lid has glued corners, and comes down outside them."
}

// The harmless questions about a part that both styles have, but have differently.
pub fn contrasts(one: Style, other: Style) -> List<Question> {
  claim every question in result {
    question.stage != :torn and sign_of(question, one) != sign_of(question, other)
  }

  Question.all.filter(question => {
    (this, that) = (sign_of(question, one), sign_of(question, other))
    question.stage != :torn and this != that and not this.is_moot and not that.is_moot
  })
}

// A plate draws the first of these on each of the pair, so it has to be the same one for both.
claim every style: Style {
  contrasts(style, lookalike_of(style)).first() is some(question)
    and contrasts(lookalike_of(style), style).first() == question
}

expect contrasts(:reverse_tuck, :straight_tuck) == [:hinges, :profile]
expect contrasts(:crash_lock, :snap_lock) == [:floor]

test "every style can be told from its lookalike without damage" {
  style = each(Style.all)
  expect not contrasts(style, lookalike_of(style)).is_empty()
}
