// The words that go with her sample and its pattern, on the plate, in its form and in the file.
import ./rules/measurements { Entries, Measure, Measurements, Problem, narrowest_gable, written }
import ./rules/standings { Standing }
import ./rules/styles { Style }

pub const copy_warning = "Don't copy this pattern as it stands."
pub const not_named_note = "The key hasn't named this style for your sample."

// A pattern marks all of its glue on the printed side, but a lining folds back on itself.
pub table glue_note(style: Style) -> Str? {
  :hang_tab => "Glue the header lining on the unprinted side."
  else      => none
}

// The file always has this line. The plate has it under the title only if the style is named.
pub fn standing_wording(standing: Standing) -> Text {
  match standing {
    :ruled_out | :one_of_several => not_named_note
    :closest(differing) => {
      topics = differing.map(question => copy question.topic).join(", ")
      "Closest style only. Your sample differs in: {topics}."
    }
    :unconfirmed(left) => {
      "Not yet confirmed: {left.with_noun("field mark", "field marks")} to check."
    }
    :confirmed => "Confirmed: every field mark matches."
  }
}

pub fn size_wording(size: Measurements) -> Text {
  Entries { width, depth, height, board } = size.entries()
  "Width {width} × Depth {depth} × Height {height} mm, Board {board} mm"
}

pub fn field_at_fault(problem: Problem) -> Measure {
  match problem {
    :out_of_range(measure) | :under_ten_boards(measure) => measure
    :deeper_than_wide => :depth
    :too_high_to_collapse => :height
    :no_room_for_a_hand => :width
  }
}

pub fn problem_wording(problem: Problem) -> Text {
  field = field_at_fault(problem)
  need: Text = match problem {
    :out_of_range(_) =>
      "a number from {written(field.least)} to {written(field.most)}, with at most two decimals"
    :under_ten_boards(_) => "at least ten times Board"
    :deeper_than_wide => "at most Width, for the floor to lock"
    :too_high_to_collapse => "at most half the Depth, for the walls to collapse"
    :no_room_for_a_hand => "at least {written(narrowest_gable)}, to leave room for a hand hole"
  }

  "{field.label} must be {need}."
}
