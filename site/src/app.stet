import site
import ./session
import ./views/bench { Bench }
import ./views/flat { Textures }
import ./views/notes { ChangeReport, FieldNotes }
import ./views/plate { Plate }

const config = site.Config { base: "./" }

view Page() {
  <div class="book">
    <header class="masthead">
      <h1>"Name That Carton"</h1>
      <p class="aside">"A key to the common folding cartons, with any tearing left until last"</p>
    </header>
    <main>
      <ChangeReport/>
      if session.changing is none and session.candidates is [only] {
        <div class="single">
          <Plate key={only} style={only} answers={session.answers}/>
          <FieldNotes/>
        </div>
      } else {
        <Bench/>
      }
    </main>
    <Textures/>
  </div>
}
