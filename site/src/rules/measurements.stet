// What she measures on the closed sample, from outside, how her typing is read, and the limits.
import ./styles { Style }
import ./traits { sign_of }

pub type Millimeters = Decimal(2)

pub table Measure | label: Str | least: Millimeters | most: Millimeters {
  width           | "Width"    | 15                 | 600
  depth           | "Depth"    | 15                 | 600
  height          | "Height"   | 15                 | 600
  board           | "Board"    | 0.2                | 3
}

pub const narrowest_gable: Millimeters = 120

// These suit some style, but perhaps not the one whose plate she's on.
pub type Measurements {
  pub readonly width: Millimeters,
  pub readonly depth: Millimeters,
  pub readonly height: Millimeters,
  pub readonly board: Millimeters,
}
  claim are_in_range(@width, @depth, @height, @board)

spec fn are_in_range(
  width: Millimeters,
  depth: Millimeters,
  height: Millimeters,
  board: Millimeters,
) -> Bool {
  0.2 <= board <= 3 and every size in [width, depth, height] {
    15 <= size <= 600 and size.units >= 10 * board.units
  }
}

// The four fields, as they were typed.
pub data Entries { width: Text = "", depth: Text = "", height: Text = "", board: Text = "" }

pub type Problem =
  | out_of_range(Measure)
  | under_ten_boards(Measure)
  | deeper_than_wide
  | too_high_to_collapse
  | no_room_for_a_hand

pub data Refusal { problems: List<Problem> }

pub fn Entries.read(self) -> Measurements {
  // Just the entries that are in range are accepted, and each is taken as it was typed.
  claim succeeds
    == (Millimeters.read(@width) is some(width)
      and Millimeters.read(@depth) is some(depth)
      and Millimeters.read(@height) is some(height)
      and Millimeters.read(@board) is some(board)
      and are_in_range(width, depth, height, board))

  claim if succeeds {
    Millimeters.read(@width) == result.width
      and Millimeters.read(@depth) == result.depth
      and Millimeters.read(@height) == result.height
      and Millimeters.read(@board) == result.board
  }

  (some(width), some(depth), some(height), some(board)) = (
    @number(:width),
    @number(:depth),
    @number(:height),
    @number(:board),
  ) else {
    unread = Measure.all.filter(measure => @number(measure) is none)
    fail Refusal { problems: unread.map(measure => Problem.out_of_range(measure)) }
  }

  var problems = List<Problem>()
  if width < board * 10 { problems.push(:under_ten_boards(:width)) }
  if depth < board * 10 { problems.push(:under_ten_boards(:depth)) }
  if height < board * 10 { problems.push(:under_ten_boards(:height)) }
  if not problems.is_empty() { fail Refusal { problems } }
  Measurements { width, depth, height, board }
}

// What Draw it makes of the fields on this style's plate.
pub fn Entries.read_for(self, style: Style) -> Measurements {
  // The style refuses just the sizes that break its own limits, and alters none.
  spec as_read = some(@tidied().read()) catch _ { none }
  claim succeeds == (as_read is some(size) and size.problems_for(style).is_empty())
  claim if succeeds { result == as_read }

  size = @tidied().read()
  problems = size.problems_for(style)
  if not problems.is_empty() { fail Refusal { problems } }
  size
}

// There's no download while the fields hold anything but the size that's drawn. The same numbers,
// written another way, are no change.
pub fn Entries.is_download_held_back(self, drawn: Measurements) -> Bool {
  typed = @tidied().read() catch _ { return true }
  typed != drawn
}

// In many languages, a phone's number pad has a comma and no point.
fn Entries.tidied(self) -> Entries {
  var entries = copy self
  for measure in Measure.all {
    entries.field(measure) = @field(measure).trim().replace(",", ".")
  }

  entries
}

pub fn Entries.field(self, measure: Measure) -> edit Text {
  match measure {
    :width => @width
    :depth => @depth
    :height => @height
    :board => @board
  }
}

fn Entries.number(self, measure: Measure) -> Millimeters? {
  number = try Millimeters.read(@field(measure))
  if measure.least <= number <= measure.most { number } else { none }
}

// Why the style can't be made at this size. It's empty if it can.
pub fn Measurements.problems_for(self, style: Style) -> List<Problem> {
  claim result.is_empty() == match style {
    :snap_lock | :crash_lock => @depth <= @width
    :gable => @depth <= @width and @width >= 120
    :four_corner | :six_corner => 2 * @height.units <= @depth.units
    else => true
  }

  var problems = List<Problem>()
  if style == :gable and @width < narrowest_gable { problems.push(:no_room_for_a_hand) }
  if style is :snap_lock | :crash_lock | :gable and @depth > @width {
    problems.push(:deeper_than_wide)
  }

  if style is :four_corner | :six_corner and @height * 2 > @depth {
    problems.push(:too_high_to_collapse)
  }

  problems
}

// Half a board can take a third decimal.
pub type Span = Decimal(3)
pub data Spans { width: Span, depth: Span, height: Span }

// A crease lies in the middle of the board, so a size loses half a board at each end that has one.
pub fn Measurements.between_creases(self, style: Style) -> Spans {
  claim result.width.units == 10 * (@width.units - @board.units)
  claim result.depth.units == 10 * (@depth.units - @board.units)
  claim result.height.units == match style {
    :sleeve => 10 * @height.units
    :four_corner | :roll_end_tray => 10 * @height.units - 5 * @board.units
    else => 10 * (@height.units - @board.units)
  }

  // At a size that's accepted, a collapsing wall is long enough for its two 45° creases not to
  // cross, and a locked floor is wide enough for its two 45° edges.
  claim if @problems_for(style).is_empty() and sign_of(:walls, style) == :creased_walls {
    2 * result.height.units <= result.depth.units
  }

  claim if @problems_for(style).is_empty() and sign_of(:underside, style) == :locked_under {
    result.depth <= result.width
  }

  closed_ends = match sign_of(:shape, style) {
    :band => 0
    :open_tray => 1
    else => 2
  }

  Spans { width: @span(@width, 2), depth: @span(@depth, 2), height: @span(@height, closed_ends) }
}

fn Measurements.span(self, outside: Millimeters, creases: Int) -> Span {
  Span.units(10 * outside.units - 5 * creases * @board.units)
}

pub fn Measurements.entries(self) -> Entries {
  Entries {
    width: written(@width),
    depth: written(@depth),
    height: written(@height),
    board: written(@board),
  }
}

// A Decimal would print its trailing zeros.
pub fn written(length: Millimeters) -> Text { "{F64(length)}" }
