// She goes by the words, and the rules go by the cases. These tests begin from the words, so that
// they notice if some end up on the wrong row.
import ./styles { Style }
import ./traits { sign_of }

const tuck_ends: List<Style> = [:reverse_tuck, :straight_tuck, :hang_tab]
const seal_ends: List<Style> = [:full_seal, :economy_seal]
const glued_bottoms: List<Style> = [:tuck_and_seal, :full_seal, :economy_seal]
const glued_trays: List<Style> = [:four_corner, :six_corner]
const rolled_trays: List<Style> = [:roll_end_tray, :mailer]
const trays = glued_trays + rolled_trays

fn all_but(styles: [Style]) -> List<Style> { Style.all.filter(style => not styles.has(style)) }

// Each reply to the question that's worded so, with the styles that it's true of.
table true_replies(text: Str) -> List<(Text, List<Style>)> {
  "What shape is the carton?"               => [
    ("A closed box", all_but([:gable, :sleeve, :four_corner, :roll_end_tray])),
    ("A peaked roof with a handle", [:gable]),
    ("A band, open at both ends", [:sleeve]),
    ("A tray with no lid", [:four_corner, :roll_end_tray]),
  ]
  "Is there a seam down one corner?"        => [
    ("One seam joins the walls in a tube", all_but(trays)),
    ("No such seam: walls rise from the base", trays),
  ]
  "How does the top close?"                 => [
    ("A lid that tucks in", tuck_ends + [:snap_lock, :crash_lock, :tuck_and_seal, :mailer]),
    ("A flap that is glued down", seal_ends),
    ("A lid with walls of its own", [:six_corner]),
    ("It has no flat top", [:gable, :sleeve, :four_corner, :roll_end_tray]),
  ]
  "What does the underside look like?"      => [
    ("One panel, tucked in at a slit", tuck_ends),
    ("One panel, glued down", glued_bottoms),
    ("Several flaps that interlock", [:snap_lock, :crash_lock, :gable]),
    ("One panel, folded on all four edges", trays),
    ("It has no bottom", [:sleeve]),
  ]
  "Is it made to hang on a peg?"            => [
    ("A tab with a peg hole", [:hang_tab]),
    ("No tab to hang it by", all_but([:hang_tab])),
  ]
  "Which walls are the two ends hinged to?" => [
    ("Opposite walls", [:reverse_tuck, :hang_tab]),
    ("The same wall", [:straight_tuck]),
    ("It hasn't two tucked ends", all_but(tuck_ends)),
  ]
  "Do any walls have a slanting crease?"    => [
    ("Slanting creases at the corners", glued_trays),
    ("No slanting creases", all_but(glued_trays)),
  ]
  "Seen edge on, is the glued end double all the way?" => [
    ("Two long flaps, right across", [:tuck_and_seal, :full_seal]),
    ("The inner flap stops short", [:economy_seal]),
    ("No end is a glued panel", all_but(glued_bottoms)),
  ]
  "How many tucks slide out?"               => [
    ("Two, one at each end", tuck_ends),
    ("Just one", [:snap_lock, :crash_lock, :tuck_and_seal, :mailer]),
    ("None at all", seal_ends + [:gable, :sleeve, :four_corner, :six_corner, :roll_end_tray]),
  ]
  "What is the floor like from inside?"     => [
    ("Glued flaps with two slanting creases", [:crash_lock]),
    ("Loose flaps, locked by a tongue", [:snap_lock, :gable]),
    ("Two small flaps on a plain panel", tuck_ends + [:tuck_and_seal]),
    ("One bare panel", trays),
    ("It's glued shut, or has no floor", seal_ends + [:sleeve]),
  ]
  "What holds the corners together?"        => [
    ("A tab glued to the next wall", glued_trays),
    ("A wall rolled over a loose tab", rolled_trays),
    ("Plain folds, but for one seam", all_but(trays)),
  ]
  "With both ends open, where do the lids stand?" => [
    ("On opposite sides, like a Z", [:reverse_tuck, :hang_tab]),
    ("On the same side, like a C", [:straight_tuck]),
    ("It hasn't two tucks", all_but(tuck_ends)),
  ]
  "How far does the hidden flap reach?"     => [
    ("Right across the end", [:tuck_and_seal, :full_seal]),
    ("Less than halfway", [:economy_seal]),
    ("There's no glued panel to peel", all_but(glued_bottoms)),
  ]
  "With the side seam split, what does the bottom do?" => [
    ("Opens into a lid and two small flaps", tuck_ends),
    ("Falls into four shaped flaps", [:snap_lock, :gable]),
    ("Stays glued in two pairs", [:crash_lock]),
    ("Stays glued in one stack", glued_bottoms),
    ("It has no side seam, or no bottom", [Style.sleeve] + trays),
  ]
  else                                      => []
}

test "each reply's words are true of just the styles that it leaves" {
  question = each(Question.all)
  replies = Sign.all.filter(sign => sign.question == question).map(sign => {
    (copy sign.label, Style.all.filter(style => sign_of(question, style) == sign))
  })

  expect replies == true_replies(question.text)
}

// Some words from each topic's question, and some from its instruction.
table telltales(topic: Str) -> (Str, Str)? {
  "Shape"           => ("What shape", "Go by the build")
  "Body"            => ("seam down one corner", "Run a fingernail round the walls")
  "Top"             => ("the top close", "edges of the top")
  "Underside"       => ("the underside", "Turn the carton over")
  "Header"          => ("hang on a peg", "a tab with a hole")
  "Hinges"          => ("hinged to", "Find the fold at the top")
  "Walls"           => ("slanting crease", "rises at 45°")
  "Edge of the end" => ("Seen edge on", "sight along the cut edges")
  "Tucks"           => ("How many tucks", "round-cornered tongue")
  "Floor"           => ("the floor like", "look straight down")
  "Corners"         => ("holds the corners", "a corner from the inside")
  "Profile"         => ("the lids stand", "from its narrow side")
  "Inner flap"      => ("the hidden flap", "peel back that flap")
  "Laid flat"       => ("side seam split", "spread the walls out")
  else              => none
}

test "each question has its own topic and its own instruction" {
  question = each(Question.all)
  (asking, telling) = telltales(question.topic) else panic("the topic isn't listed")
  expect question.text.contains(asking) and instruction(question).contains(telling)
}

// The proofs take a question's stage on trust.
test "a question's stage is as far as its instruction goes with the sample" {
  question = each(Question.all)
  words = instruction(question).lower_ascii()
  tears = ["knife", "peel", "tear", "split"].any(it => words.contains(it))
  opens = ["ease open", "open the", "lift the", "slide out"].any(it => words.contains(it))
  expect question.stage.title
    == if tears { "Seam split" } else if opens { "Flaps open" } else { "Box closed" }
  expect (question.stage == :torn) == tears
}
