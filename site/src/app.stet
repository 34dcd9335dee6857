import site
import ./session
import ./views/flat { Textures }
import ./views/question { QuestionCard }
import ./views/sheet { Sheet }

const config = site.Config { base: "./" }

view Page() {
  <div class="book">
    <header class="masthead">
      <h1>"Name That Carton"</h1>
      <p class="aside">"A key to the common folding cartons, with any tearing left until last"</p>
    </header>
    <main class="spread">
      <div>
        if session.question is some(asked) {
          <QuestionCard
            key={asked}
            question={asked}
            earlier={session.notebook.answers}
            on.answer={session.give(value)}
          />
        } else {
          <h2>{session.candidates.map(style => style.title).join(" or ")}</h2>
        }
      </div>
      <div><Sheet candidates={session.candidates}/></div>
    </main>
    <Textures/>
  </div>
}
