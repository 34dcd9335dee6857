// The pattern as an SVG file for a cutting table, in which one unit is a millimeter.
import markup
import ./pattern/blank { Blank, blank_of }
import ./pattern/dimensions { dimensions_for }
import ./pattern/outlines { bounds }
import ./rules/key { is_named }
import ./rules/measurements { Entries, Measurements }
import ./rules/samples { Sample }
import ./rules/standings { marks_on_plate, standing_of }
import ./rules/styles { Style }
import ./wording { copy_warning, glue_note, not_named_note, size_wording, standing_wording }

pub data CuttingFile { style: Style, measured: Measurements, notes: List<Text> }

const margin = 10.0
const note_size = 4.0
const note_spacing = 6.0

// No letter of a monospaced font is wider than this.
const letter_width = 0.65 * note_size

pub fn file_for(sample: Sample, style: Style) -> CuttingFile? {
  // There's a file just while her size is drawn, and it's for that style and size.
  claim result?.measured == sample.size_on_plate(style)
  claim if result is some(file) { file.style == style }

  // It has the warning exactly when its plate shows a mark that differs.
  claim if result is some(file) {
    file.notes.has(copy_warning)
      == any mark in marks_on_plate(style, sample) { mark.finding == :differs }
  }

  // It says that the key hasn't named its style exactly when that's so.
  claim if result is some(file) {
    file.notes.has(not_named_note) == not is_named(sample.notebook.answers, style)
  }

  measured = try sample.size_on_plate(style)
  line = standing_wording(standing_of(style, sample))
  var notes: List<Text> = [style.title, size_wording(measured), line]
  if marks_on_plate(style, sample).any(mark => mark.finding == :differs) {
    notes.push(copy_warning)
  }

  if glue_note(style) is some(note) { notes.push(note) }
  notes.push("Cut a trial before production.")
  CuttingFile { style, measured, notes }
}

pub fn CuttingFile.name(self) -> Text {
  Entries { width, depth, height, .. } = @measured.entries()
  "{@style.title.lower_ascii().replace(" ", "-")}-{width}x{depth}x{height}.svg"
}

pub fn CuttingFile.svg(self) -> Html {
  blank = blank_of(@style, dimensions_for(@style, @measured))
  (low, high) = bounds(blank.outline)
  (left, top) = (low.x.floor() - margin, low.y.floor() - margin)
  var right = high.x, baseline = high.y.ceil() + margin, lines = List<Html>()
  for note in @notes {
    baseline += note_spacing
    right = max(right, low.x + letter_width * F64(note.char_count()))
    lines.push("""
      <text x="{left + margin}" y="{baseline}">{note}</text>

      """)
  }

  (width, height) = (right.ceil() + margin - left, baseline + margin - top)
  """
    <svg xmlns="http://www.w3.org/2000/svg" width="{width}mm" height="{height}mm" viewBox="{left} {top} {width} {height}">
    <g id="cut" fill="none" stroke="#ff0000" stroke-width="0.2">{elements(blank.cut_paths())}</g>
    <g id="crease" fill="none" stroke="#0000ff" stroke-width="0.2">{elements(blank.crease_paths())}</g>
    <g id="glue" fill="#7fcc7f" stroke="none">{elements(blank.glue_paths())}</g>
    <g id="notes" fill="#000000" font-family="monospace" font-size="{note_size}">{lines}</g>
    </svg>
    """
}

fn elements(paths: [Text]) -> List<Html> { paths.map(path => element(path)) }

fn element(path: Str) -> Html { "<path d=\"{path}\"/>\n" }
