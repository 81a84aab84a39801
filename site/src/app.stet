import ./exhibit
import ./readout { Readout }
import ./stage { Stage }

view Page() {
  <main class="dark">
    <header class="masthead">
      <h1>"Magnets in a Toy Planet"</h1>
    </header>
    <div class="planets">
      <section>
        <header><h2>"Mystery planet {exhibit.round.puzzle.number}"</h2></header>
        <Stage side={:mystery}/>
      </section>
      <section>
        <header><h2>"Your planet"</h2></header>
        <Stage side={:yours}/>
      </section>
    </div>
    <Readout/>
  </main>
}
