import site
import ./views/bench { Bench }
import ./views/flat { Textures }
import ./views/notes { ChangeReport }

const config = site.Config { base: "./" }

view Page() {
  <div class="book">
    <header class="masthead">
      <h1>"Name That Carton"</h1>
      <p class="aside">"A key to the common folding cartons, with any tearing left until last"</p>
    </header>
    <main>
      <ChangeReport/>
      <Bench/>
    </main>
    <Textures/>
  </div>
}
