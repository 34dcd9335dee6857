// The fields where she gives her sample's size.
import browser
import ../cutting_file { CuttingFile, file_for }
import ../rules/samples { Sample }
import ../rules/measurements { Entries, Measure, Measurements, Problem }
import ../rules/styles { Style }
import ../session
import ../wording { field_at_fault, problem_wording }
import ./where_to_measure { WhereToMeasure }

pub view Measuring(style: Style, sample: Sample) {
  live kept = sample.measurements
  var entries = sample.measurements?.entries() else Entries {}
  var refused = List<Problem>()

  // The sample keeps its measurements even if this plate's style can't take them.
  live misfits = @kept?.problems_for(style) else []
  live problems = if @refused.is_empty() { @misfits } else { @refused }

  task follow_sample {
    restart on @kept

    show(@kept)
  }

  fn show(size: Measurements?) {
    @entries = size?.entries() else Entries {}
    @refused = []
  }

  fn keep(size: Measurements?) {
    show(size)
    session.set_measurements(size)
  }

  fn draw() {
    size = tidied(@entries).read() catch refusal {
      @refused = refusal.problems
      return
    }

    @refused = size.problems_for(style)
    if @refused.is_empty() { keep(size) }
  }

  <section class="measuring screen-only">
    <div class="ruled">
      <h3 class="rubric">"Your sample's size"</h3>
      <span class="aside footnote">"in millimeters"</span>
    </div>
    <WhereToMeasure style={style}/>
    <form aria-label="Your sample's size, in millimeters" on.submit={draw()}>
      <div class="fields">
        for measure in Measure.all {
          is_at_fault = @problems.any(problem => field_at_fault(problem) == measure)
          <label>
            {measure.label}
            <input
              inputmode="decimal"
              autocomplete="off"
              aria-invalid={is_at_fault}
              aria-describedby={if is_at_fault { "size-problems" }}
              value={@entries.field(measure)}
              on.input={@entries.field(measure) = value}
            />
          </label>
        }
      </div>
      <div class="row">
        <button>"Draw it"</button>
        <button type="button" on.click={keep(none)}>"Clear measurements"</button>
        if file_for(sample, style) is some(file) {
          if reads_as(@entries, file.measured) {
            <button type="button" on.click={download(file)}>"Download the pattern"</button>
          } else {
            <p class="aside" role="status">"Press Draw it first."</p>
          }
        }
      </div>
      if not @problems.is_empty() {
        <div id="size-problems" class="problems" role="alert">
          if not @misfits.is_empty() {
            <p>"This style can't take your measurements, so the pattern is at stock size."</p>
          }
          for problem in @problems key problem { <p>{problem_wording(problem)}</p> }
        </div>
      }
    </form>
  </section>
}

fn download(file: CuttingFile) {
  Files.download(File([file.svg().text()], file.name(), type: "image/svg+xml"))
}

// Whether Draw it would read the entries as this size, however its numbers are written.
fn reads_as(typed: Entries, size: Measurements) -> Bool {
  read = tidied(typed).read() catch _ { return false }
  read == size
}

// In many languages, a phone's number pad has a comma and no point.
fn tidied(typed: Entries) -> Entries {
  var entries = copy typed
  for measure in Measure.all {
    entries.field(measure) = typed.field(measure).trim().replace(",", ".")
  }

  entries
}
