import site
import ./double_clicks { count_double_clicks_once }
import ./rules/standings { standing_of }
import ./rules/styles { Style }
import ./session
import ./views/bench { Bench }
import ./views/endings { Named }
import ./views/flat { Textures }
import ./views/notes { ChangeReport }
import ./views/plate { Plate }

const config = site.Config { base: "./" }

view Page() {
  <div class="book" on.mount={count_double_clicks_once()}>
    <header class="masthead">
      <h1>"Name That Carton"</h1>
      <p class="aside">"A key to the common folding cartons, with any tearing left until last"</p>
    </header>
    <main>
      <ChangeReport/>
      if session.browsing is some(style) {
        <Browsing style={style}/>
      } else if session.changing is none and session.named is some(style) {
        <Named style={style}/>
      } else {
        <Bench/>
      }
    </main>
    <Textures/>
  </div>
}

view Browsing(style: Style) {
  <div class="single">
    <div class="row screen-only">
      <a href={session.key_link(session.sample)}>"← Back to your sample"</a>
      <p class="aside end">
        if standing_of(style, session.sample) == :ruled_out {
          "Your answers rule this one out."
        } else {
          "Your sample could be this one."
        }
      </p>
    </div>
    <Plate key={style} style={style} sample={session.sample}/>
  </div>
}
