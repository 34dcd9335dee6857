// The trade's names for the panels, and the letters that stand for them on a plate.
import ../rules/styles { Style }
import ../rules/traits { is_tray }
import ./dimensions { Dimensions }
import ./layout { laid_out }
import ./outlines { Point, bounds, point }
import ./panels { Flap, Panel, Wall, panels_of }

// Panels that have the same name share a letter.
pub data Label { letter: Char, name: Text, places: List<Point> }

pub fn labels_for(style: Style, size: Dimensions) -> List<Label> {
  var places = Map<Text, List<Point>>()
  for panel in panels_of(style) {
    if name_of(style, panel) is some(name) {
      places.get_or_insert(name, []).push(place_on(panel, size))
    }
  }

  var labels = List<Label>()
  for name, spots in places {
    labels.push(Label { letter: Char(u8('a') + u8(labels.size)), name, places: spots })
  }

  labels
}

fn name_of(style: Style, panel: Panel) -> Str? {
  match panel {
    :wall(wall) => wall_name(wall, is_tray(style))
    :flap(flap, _, _) => flap_name(flap)
  }
}

table wall_name(wall: Wall, is_in_tray: Bool) -> Str {
  :main_face   | false => "front"
  :second_face | false => "back"
  _            | false => "side"
  :main_face   | true  => "base"
  :second_face | true  => "lid"
  :hood_front  | true  => "lid wall"
  _            | true  => "wall"
}

// A rim is too narrow to write on.
table flap_name(flap: Flap) -> Str? {
  :seam_flap                              => "glue flap"
  :lid                                    => "end panel"
  :tuck or :front_tuck                    => "tuck"
  :dust_flap                              => "dust flap"
  :header                                 => "header"
  :header_lining                          => "header lining"
  :snap_socket                            => "notched flap"
  :snap_side or :crash_minor or :seal_ear => "minor flap"
  :snap_cover or :crash_major             => "major flap"
  :snap_tongue                            => "tongue"
  :full_inner or :short_inner             => "inner flap"
  :roof                                   => "roof"
  :handle                                 => "handle"
  :gable_end                              => "locking ear"
  :creased_wall                           => "collapsing wall"
  :glued_tab or :hood_tab                 => "glue tab"
  :hood_wall                              => "lid wall"
  :outer_wall                             => "outer wall"
  :inner_wall                             => "inner wall"
  :loose_tab                              => "corner tab"
  :lid_wing                               => "wing"
  :rim                                    => none
}

fn place_on(panel: Panel, size: Dimensions) -> Point {
  (low, high) = bounds(laid_out(panel, size).outline)
  low.mix(high, 0.5) + point(0, nudge(panel, high.y - low.y, size))
}

// How far down to move a letter from the middle of its panel, to keep it off a hole or an edge.
fn nudge(panel: Panel, depth: F64, size: Dimensions) -> F64 {
  match panel {
    :flap(:header | :gable_end, _, _) => 15
    :flap(:handle, _, _) => depth / 2 - 6
    :flap(:header_lining, _, _) => -9
    :flap(:snap_socket, _, _) => -0.15 * size.as_tube().depth
    :flap(:snap_side, _, _) => -0.18 * depth
    else => 0
  }
}

const letter_room = 13.0

// The labels on a drawing at this scale. Where panels are thin, a letter that would touch an
// earlier one is left out.
pub fn at_scale(labels: [Label], scale: F64) -> List<Label> {
  var taken = List<Point>(), kept = List<Label>()
  for label in labels {
    first = taken.size
    for place in label.places.map(it => it * scale) {
      if taken.all(other => (other - place).length() >= letter_room) { taken.push(place) }
    }

    if taken.size > first { kept.push(Label { ..label, places: taken[first..] }) }
  }

  kept
}
