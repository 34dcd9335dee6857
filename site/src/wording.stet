// How her measurements, and any problem with them, are put into words.
import ./rules/measurements { Entries, Measure, Measurements, Problem, narrowest_gable, written }

pub fn size_wording(size: Measurements) -> Text {
  Entries { width, depth, height, board } = size.entries()
  "Width {width} × Depth {depth} × Height {height} mm, Board {board} mm"
}

pub fn field_at_fault(problem: Problem) -> Measure {
  match problem {
    :out_of_range(measure) | :under_ten_boards(measure) => measure
    :deeper_than_wide => :depth
    :too_high_to_collapse => :height
    :no_room_for_a_hand => :width
  }
}

pub fn problem_wording(problem: Problem) -> Text {
  field = field_at_fault(problem)
  need: Text = match problem {
    :out_of_range(_) => "a number from {written(field.least)} to {written(field.most)}, with at most two decimals"
    :under_ten_boards(_) => "at least ten times Board"
    :deeper_than_wide => "at most Width, for the floor to lock"
    :too_high_to_collapse => "at most half the Depth, for the walls to collapse"
    :no_room_for_a_hand => "at least {written(narrowest_gable)}, to leave room for a hand hole"
  }

  "{field.label} must be {need}."
}
