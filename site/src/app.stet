// A fitting queue for a fashion show.
import ./evening
import ./views/room { FittingRoom }

view Page() {
  <div class="page">
    <header class="masthead">
      <hgroup>
        <h1>"Does This Look " <em>"Fit"</em></h1>
        <p>{evening.current.show.title}</p>
      </hgroup>
    </header>
    <main><FittingRoom/></main>
  </div>
}
