// The form where she gives her sample's size.
import ../rules/measurements { Entries, Measure, Measurements, Refusal }
import ../rules/samples { Sample }
import ../rules/styles { Style }
import ../session
import ../wording { field_at_fault, problem_wording }
import ./download { Download }
import ./where_to_measure { WhereToMeasure }

pub view Measuring(style: Style, sample: Sample) {
  live measured = sample.measurements
  var typed = sample.measurements?.entries() else Entries {}
  var last_refusal: Refusal? = none

  // The sample keeps its measurements even if this plate's style can't take them.
  live is_unfit_for_style = @measured is not none and sample.size_on_plate(style) is none
  live problems = @last_refusal?.problems else @measured?.problems_for(style) else []

  task follow_sample {
    restart on @measured

    reset_form(@measured)
  }

  fn reset_form(size: Measurements?) {
    @typed = size?.entries() else Entries {}
    @last_refusal = none
  }

  // The form is reset here too, since the sample may have this size already.
  fn set_measurements(size: Measurements?) {
    reset_form(size)
    session.set_measurements(size)
  }

  fn submit() {
    size = @typed.read_for(style) catch refusal {
      @last_refusal = refusal
      return
    }

    set_measurements(size)
  }

  <section class="measuring screen-only">
    <div class="ruled">
      <h3 class="rubric">"Your sample's size"</h3>
      <span class="aside footnote">"in millimeters"</span>
    </div>
    <WhereToMeasure style={style}/>
    <form aria-label="Your sample's size, in millimeters" on.submit={submit()}>
      <div class="fields">
        for measure in Measure.all {
          is_at_fault = @problems.any(problem => field_at_fault(problem) == measure)
          <label>
            {measure.label}
            <input
              inputmode="decimal"
              autocomplete="off"
              aria-invalid={is_at_fault}
              aria-describedby={if is_at_fault { "size-problems" }}
              value={@typed.field(measure)}
              on.input={@typed.field(measure) = value}
            />
          </label>
        }
      </div>
      <div class="row">
        <button>"Draw it"</button>
        <button type="button" on.click={set_measurements(none)}>"Clear measurements"</button>
        <Download style={style} sample={sample} typed={@typed}/>
      </div>
      if not @problems.is_empty() {
        <div id="size-problems" class="problems" role="alert">
          if @is_unfit_for_style {
            <p>"This style can't take your measurements, so the pattern is at stock size."</p>
          }
          for problem in @problems key problem { <p>{problem_wording(problem)}</p> }
        </div>
      }
    </form>
  </section>
}
