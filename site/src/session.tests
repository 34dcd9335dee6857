// Compares the page with a plain model of the brief, after every click. The model shares only the
// tables with the page, so it mustn't call anything in the other rules, or in sketch.
import test_tabs { BrowserTab, css, open_tab }
import ./pattern/panels { panels_of }
import ./rules/questions { Sign, Stage, instruction }
import ./rules/traits { sign_of }
import ./testing/page { draw_at, mark_button }

with test_tabs

// It has no sign if she couldn't tell.
data Note { question: Question, sign: Sign? }

fn Note.button(self) -> Text { @sign?.label else "Can't tell" }

fn Note.wording(self) -> Text { @sign?.label else "Couldn't tell" }

fn left_by(notes: [Note]) -> List<Style> {
  Style.all.filter(
    style => notes.all(it => it.sign is none or it.sign == sign_of(it.question, style))
  )
}

fn replies_to(notes: [Note], question: Question) -> List<Sign> {
  signs = left_by(notes).map(style => sign_of(question, style))
  Sign.all.filter(sign => signs.has(sign))
}

// A tear is only any use if there's more than one thing that it could uncover.
fn is_useful(notes: [Note], question: Question) -> Bool {
  replies_to(notes, question).count(sign => question.stage != :torn or not sign.is_moot) > 1
}

fn useful_at(notes: [Note], stage: Stage) -> Question? {
  Question.all.first_where(question => {
    question.stage == stage
      and notes.all(note => note.question != question)
      and is_useful(notes, question)
  })
}

fn harmless_next(notes: [Note]) -> Question? {
  useful_at(notes, :closed) else useful_at(notes, :opened)
}

fn asked_next(notes: [Note]) -> Question? { harmless_next(notes) else useful_at(notes, :torn) }

fn with_change(notes: [Note], position: Int, changed: Note) -> List<Note> {
  var kept = notes[..position] + [changed]
  for later in notes[position + 1..] {
    signs = replies_to(kept, later.question)
    if signs.any(sign => later.sign == sign or (later.sign is none and not sign.is_moot)) {
      kept.push(later)
    }
  }

  kept
}

fn expect_card(tab: BrowserTab, notes: [Note], position: Int, question: Question) {
  is_tear = question.stage == :torn
  is_needed = harmless_next(notes) is none and is_useful(notes, question)
  expect tab.texts(css("h2")) == ["{position + 1}. {question.text}"]
  expect tab.texts(css("[aria-current=step]")) == [question.stage.title]
  expect tab.texts(css(".choice"))
    == replies_to(notes[..position], question).map(it => copy it.label)
  expect tab.texts(css("button[aria-current]")).join(", ")
    == (notes.get(position)?.button() else "")
  shown = tab.texts(css(".question"))[0]
  expect shown.contains("This will damage the sample.") == (is_tear and is_needed)
  expect shown.contains("Don't tear anything for this.") == (is_tear and not is_needed)
  expect shown.contains(instruction(question)) == (not is_tear or is_needed)
  gentler = Question.all.filter(other => other.stage != :torn and is_useful(notes, other))
  expect tab.texts(css(".damage a"))
    == if is_tear and is_needed { gentler.map(other => copy other.text) } else { [] }
  expect_field(tab, left_by(notes))
}

fn expect_field(tab: BrowserTab, left: [Style]) {
  panels = left.flat_map(style => panels_of(style))
  distinct = Set.of(panels).keys()
  shared = distinct.count(panel => panels.count(other => other == panel) == left.size)
  expect tab.texts(css(".field li:not(.out)")) == left.map(style => copy style.title)
  expect tab.count(css(".sheet .ink .cut")) == shared
  expect tab.count(css(".sheet .pencil .cut")) == distinct.size - shared
}

fn expect_screen(tab: BrowserTab, notes: [Note]) {
  left = left_by(notes)
  expect tab.is_focused(css("h2"))
  expect tab.texts(css(".reply")) == notes.map(note => note.wording())
  if asked_next(notes) is some(question) {
    expect_card(tab, notes, notes.size, question)
  } else if left is [only] {
    expect tab.texts(css("h2")) == [only.title]
    expect tab.has_text(css(".verdict"), "at the cost of a seam")
      == notes.any(note => note.question.stage == :torn and note.sign?.is_moot == false)
  } else {
    unsettled = Question.all.filter(question => is_useful(notes, question))
    expect tab.texts(css(".suspects a")) == left.map(style => copy style.title)
    expect tab.texts(css(".undecided li"))
      == unsettled.map(it => it.text + if it.stage == :torn { " (damages the sample)" } else { "" })
    expect_field(tab, left)
  }
}

// True answers to the end of the key, but for the questions that have no bit in `clear`.
fn notes_on(sample: Style, clear: u16) -> List<Note> {
  var notes = List<Note>()
  while asked_next(notes) is some(question) {
    can_tell = (clear >> Int(question)) & 1 == 1
    notes.push(Note { question, sign: if can_tell { sign_of(question, sample) } else { none } })
  }

  notes
}

fn address_of(notes: [Note]) -> Text {
  words =
    notes.map(note => note.sign.map(sign => "{sign.name}") else "cant_tell-{note.question.name}")
  "/?answers={words.join(".")}"
}

fn open_with(notes: [Note]) -> BrowserTab { open_tab(address_of(notes)) }

// `pick` chooses one of the replies on offer, or "can't tell".
fn make_change(tab: BrowserTab, edit notes: List<Note>, position: Int, pick: Int) {
  before = copy notes
  question = before[position].question
  tab.click("Change {question.topic}")
  expect_card(tab, before, position, question)
  signs = replies_to(before[..position], question)
  note = Note { question, sign: signs.get(pick % (signs.size + 1)) }
  tab.click(note.button())
  if note != before[position] { notes = with_change(before, position, note) }
  expect_screen(tab, notes)
  dropped = before[position + 1..].filter(later => not notes.has(later))
  expect tab.texts(css(".report del")) == dropped.map(it => "{it.question.topic}: {it.wording()}")
  expect tab.texts(css(".report p")).has("Changed. No other answer was lost.")
    == (notes != before and dropped.is_empty())
  if notes == before { return }
  tab.click("Undo")
  expect_screen(tab, before)
  tab.back()
}

test "the page agrees with the model as she changes her mind" (
  sample: Style,
  clear: u16,
  first: (u8, u8),
  second: (u8, u8),
) {
  set_time_limit(5m)
  var notes = notes_on(sample, clear)
  tab = open_with(notes)
  for (position, pick) in [first, second] {
    make_change(tab, edit notes, position % notes.size, pick)
  }
}

test "every card, new or reopened, agrees with the model for someone who can only tell by tearing" {
  set_time_limit(120s)
  torn = each(Question.inner_flap, :laid_flat)
  notes = notes_on(each(Style.crash_lock, :economy_seal), u16(1) << Int(torn))
  tab = open_tab("/")
  for position, note in notes {
    tab.click(note.button())
    expect_screen(tab, notes[..position + 1])
  }

  for position, note in notes {
    tab.click("Change {note.question.topic}")
    expect_card(tab, notes, position, note.question)
  }
}

// The choice that she has pressed for each mark.
type Pressed = Map<Question, Text>

fn unseen_marks(notes: [Note]) -> List<Question> {
  [only] = left_by(notes) else return []
  Question.all.filter(question => {
    question.stage != :torn
      and not sign_of(question, only).is_moot
      and notes.all(note => note.question != question or note.sign is none)
  })
}

fn expect_checks(tab: BrowserTab, notes: [Note], pressed: Pressed) {
  unseen = unseen_marks(notes)
  differing = unseen.filter(it => pressed.get(it) == "Differs").map(it => copy it.topic)
  line: Text = match unseen.size - pressed.size {
    _ if left_by(notes).size > 1 => ""
    _ if differing != [] => "Closest style only. Your sample differs in: {differing.join(", ")}."
    0 => "Confirmed: every field mark matches."
    1 => "Not yet confirmed: 1 field mark to check."
    left => "Not yet confirmed: {left} field marks to check."
  }

  expect tab.texts(css(".standing")).join(" | ") == line
  expect tab.count(css(".caution")) == min(differing.size, 1)
  expect tab.count(css(".checker")) == unseen.size
  expect tab.texts(css("[aria-pressed=true]")) == unseen.filter_map(it => copy pressed.get(it))
  expect tab.texts(css(".reply")) == notes.map(note => note.wording())
}

test "her checks agree with the model as she makes them, changes an answer and undoes that" (
  sample: Style,
  unclear: (Question, Question),
  presses: [(u8, u8); 4],
  position: u8,
  pick: u8?,
) {
  set_time_limit(5m)
  before = notes_on(sample, ~((u16(1) << Int(unclear.0)) | (u16(1) << Int(unclear.1))))
  unseen = unseen_marks(before)
  tab = open_with(before)
  var pressed = Pressed()
  for (mark, choice) in presses {
    if unseen.is_empty() { break }
    question = unseen[mark % unseen.size]
    label = ["Matches", "Differs", "Clear"][choice % if pressed.has(question) { 3 } else { 2 }]
    tab.click(mark_button(question.topic, label))
    if label == "Clear" { pressed.swap_remove(question) } else { pressed[question] = label }
  }

  expect_checks(tab, before, pressed)

  // With no `pick`, she gives her sample's true answer.
  at = position % before.size
  asked = before[at].question
  signs = replies_to(before[..at], asked)
  sign = if pick is some(index) {
    signs.get(index % (signs.size + 1))
  } else {
    sign_of(asked, sample)
  }

  note = Note { question: asked, sign }
  tab.click("Change {asked.topic}")
  tab.click(note.button())
  after = if note == before[at] { copy before } else { with_change(before, at, note) }
  var kept = copy pressed
  kept.retain((question, _) => left_by(after) == [sample] and (question != asked or sign is none))
  expect_checks(tab, after, kept)
  dropped = unseen.filter(it => pressed.has(it) and not kept.has(it))
  expect tab.texts(css(".dropped-checks del")) == dropped.map(it => "{it.topic}: {pressed[it]}")
  if after == before { return }
  tab.click("Undo")
  expect_checks(tab, before, pressed)
}

// Each style takes the first size, and each limit refuses one of the others.
table Trial | width: Int | depth: Int | height: Int {
  roomy     | 200        | 150        | 60
  deep      | 150        | 200        | 60
  tall      | 200        | 150        | 80
  narrow    | 100        | 80         | 30
}

table is_taken(style: Style, trial: Trial) -> Bool {
  :snap_lock or :crash_lock or :gable | :deep   => false
  :four_corner or :six_corner         | :tall   => false
  :gable                              | :narrow => false
  _                                   | _       => true
}

test "she can draw and download any plate at any point in the key, and the key is where it was" (
  sample: Style,
  clear: u16,
  answered: u8,
  opened: Style,
  trial: Trial,
) {
  set_time_limit(5m)
  to_the_end = notes_on(sample, clear)
  notes = to_the_end[..answered % (to_the_end.size + 1)]
  tab = open_tab("{address_of(notes)}&plate={opened.name}")
  draw_at(tab, "{trial.width}", "{trial.depth}", "{trial.height}", "1")
  is_named = left_by(notes) == [opened]
  is_drawn = is_taken(opened, trial)
  expect tab.is_visible("Download the pattern") == is_drawn
  if is_drawn { tab.click("Download the pattern") }
  expect tab.downloads().size == if is_drawn { 1 } else { 0 }
  expect tab.texts(css("h2")) == [opened.title]
  expect tab.count(css(".standing")) == if is_named { 1 } else { 0 }
  expect tab.count(css(".checker")) == if is_named { unseen_marks(notes).size } else { 0 }
  expect tab.count(css(".not-named")) == if is_drawn and not is_named { 1 } else { 0 }
  tab.click("← Back to your sample")
  expect_screen(tab, notes)
}
