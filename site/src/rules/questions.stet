// What the key can ask, and what someone can see in reply.

// How far a question goes with the sample. Only the last stage damages it.
pub table Stage | rank: Int | title: Str {
  closed        | 1         | "Box closed"
  opened        | 2         | "Flaps open"
  torn          | 3         | "Seam split"
}

claim Stage.closed.rank < Stage.opened.rank < Stage.torn.rank

// The key tries these in order, so the stages have to stay together. A claim on `next_question`
// holds them to that.
pub table Question | stage: Stage | topic: Str        | text: Str {
  shape            | :closed      | "Shape"           | "What shape is the carton?"
  body             | :closed      | "Body"            | "Is there a seam down one corner?"
  top              | :closed      | "Top"             | "How does the top close?"
  underside        | :closed      | "Underside"       | "What does the underside look like?"
  header           | :closed      | "Header"          | "Is it made to hang on a peg?"
  hinges           | :closed      | "Hinges"          | "Which walls are the two ends hinged to?"
  walls            | :closed      | "Walls"           | "Do any walls have a slanting crease?"
  end_edge         | :closed      | "Edge of the end" | "Seen edge on, is the glued end double all the way?"
  tucks            | :opened      | "Tucks"           | "How many tucks slide out?"
  floor            | :opened      | "Floor"           | "What is the floor like from inside?"
  corners          | :opened      | "Corners"         | "What holds the corners together?"
  profile          | :opened      | "Profile"         | "With both ends open, where do the lids stand?"
  inner_flap       | :torn        | "Inner flap"      | "How far does the hidden flap reach?"
  laid_flat        | :torn        | "Laid flat"       | "With the side seam split, what does the bottom do?"
}

// What to do with the sample in order to answer.
pub table instruction(question: Question) -> Str {
  :shape      => "Set it on the desk just as it came, and don't open anything yet. Go by the build, and not by the proportions."
  :body       => "Run a fingernail round the walls. A seam is a cut edge, glued down along the whole of one corner, where the other three are plain folds. The drawings come apart to show it, but leave yours whole."
  :top        => "Look round the edges of the top, without lifting it. A tuck leaves a narrow slit along one edge. The lids are drawn ajar, but leave yours shut."
  :underside  => "Turn the carton over, and look at the face that it stood on. Leave it shut, though some are drawn ajar."
  :header     => "Look for a tab with a hole in it, cut from the same piece of board. A stuck-on plastic hook doesn't count."
  :hinges     => "Each end has a smooth fold on one long edge, and a slit on the other. Find the fold at the top, and follow that wall down. The carton is drawn from its narrow side, with a ring on each fold."
  :walls      => "Tilt it under a lamp, and look for a crease that rises at 45° from a bottom corner."
  :end_edge   => "Hold a narrow wall toward you, and sight along the cut edges of the long flaps at the bottom. Don't pick at the glue."
  :tucks      => "Ease open whatever opens freely. A tuck is the round-cornered tongue on a lid. If a flap resists, it's glued, so leave it."
  :floor      => "Open the top if it opens freely, take out what's inside, and look straight down."
  :corners    => "Lift the lid if it lifts freely, and look at a corner from the inside."
  :profile    => "Slide out both tucks, straighten the lids, and look at the carton from its narrow side."
  :inner_flap => "Work a blunt knife under the outer flap of the glued bottom, and peel back that flap alone."
  :laid_flat  => "Work a blunt knife down the glued side seam, and spread the walls out as far as they will go."
}

// How to look for a field mark. A sealed carton's corners can't be seen from inside without damage.
pub fn how_to_look(sign: Sign) -> Text {
  usual = instruction(sign.question)
  if sign != :folded_corners { return usual }
  "{usual} If it's glued shut, leave it, and look from the outside."
}

// Something that can be seen on a sample. Where `is_moot`, the sample lacks the part that the
// question is about. With those, every style has an answer to every question, so that a question
// never has to wait on another that may have got "can't tell".
pub table Sign     | question: Question | is_moot: Bool | label: Str {
  box              | :shape             | false         | "A closed box"
  peaked           | :shape             | false         | "A peaked roof with a handle"
  band             | :shape             | false         | "A band, open at both ends"
  open_tray        | :shape             | false         | "A tray with no lid"

  side_seam        | :body              | false         | "One seam joins the walls in a tube"
  raised_walls     | :body              | false         | "No such seam: walls rise from the base"

  tucked_top       | :top               | false         | "A lid that tucks in"
  glued_top        | :top               | false         | "A flap that is glued down"
  hooded_top       | :top               | false         | "A lid with walls of its own"
  no_flat_top      | :top               | true          | "It has no flat top"

  tucked_under     | :underside         | false         | "One panel, tucked in at a slit"
  glued_under      | :underside         | false         | "One panel, glued down"
  locked_under     | :underside         | false         | "Several flaps that interlock"
  solid_under      | :underside         | false         | "One panel, folded on all four edges"
  no_underside     | :underside         | true          | "It has no bottom"

  peg_hole         | :header            | false         | "A tab with a peg hole"
  no_peg_hole      | :header            | false         | "No tab to hang it by"

  opposite_walls   | :hinges            | false         | "Opposite walls"
  same_wall        | :hinges            | false         | "The same wall"
  no_hinges        | :hinges            | true          | "It hasn't two tucked ends"

  creased_walls    | :walls             | false         | "Slanting creases at the corners"
  plain_walls      | :walls             | false         | "No slanting creases"

  double_edge      | :end_edge          | false         | "Two long flaps, right across"
  stepped_edge     | :end_edge          | false         | "The inner flap stops short"
  no_glued_edge    | :end_edge          | true          | "No end is a glued panel"

  two_tucks        | :tucks             | false         | "Two, one at each end"
  one_tuck         | :tucks             | false         | "Just one"
  no_tucks         | :tucks             | false         | "None at all"

  creased_floor    | :floor             | false         | "Glued flaps with two slanting creases"
  tongued_floor    | :floor             | false         | "Loose flaps, locked by a tongue"
  flapped_floor    | :floor             | false         | "Two small flaps on a plain panel"
  bare_floor       | :floor             | false         | "One bare panel"
  no_floor         | :floor             | true          | "It's glued shut, or has no floor"

  glued_corners    | :corners           | false         | "A tab glued to the next wall"
  rolled_corners   | :corners           | false         | "A wall rolled over a loose tab"
  folded_corners   | :corners           | false         | "Plain folds, but for one seam"

  staggered_lids   | :profile           | false         | "On opposite sides, like a Z"
  aligned_lids     | :profile           | false         | "On the same side, like a C"
  no_lids          | :profile           | true          | "It hasn't two tucks"

  full_flap        | :inner_flap        | false         | "Right across the end"
  short_flap       | :inner_flap        | false         | "Less than halfway"
  no_inner_flap    | :inner_flap        | true          | "There's no glued panel to peel"

  hangs_loose      | :laid_flat         | false         | "Opens into a lid and two small flaps"
  falls_apart      | :laid_flat         | false         | "Falls into four shaped flaps"
  stays_paired     | :laid_flat         | false         | "Stays glued in two pairs"
  stays_shut       | :laid_flat         | false         | "Stays glued in one stack"
  nothing_to_split | :laid_flat         | true          | "It has no side seam, or no bottom"
}
