import widgets/toasts
import widgets/tooltips
import ./board { Board }
import ./card { Card }
import ./checklist
import ./dashboard { Dashboard }
import ./keyboard
import ./stage { Stage }
import ./studio
import ./workshop

// Nothing else saves, so the code that opens a link can't.
claim never uses Storage.set except [
  workshop.finish_change,
  workshop.undo_change,
  workshop.redo_change,
  checklist.tick,
  checklist.tick_puzzle,
  studio.credit,
  studio.apply,
]

view Page() {
  var shows_forces = false

  <main class="light" on.keydown={keyboard.press(event)} on.keyup={keyboard.release(event)}>
    <header class="masthead">
      <h1>"The Overeager Back Scratcher"</h1>
      <p>"Twenty springy joints, three cords, no motors and one remarkably patient man."</p>
    </header>
    <div class="theater">
      <Card/>
      <Stage shows_forces={@shows_forces}/>
      <Dashboard shows_forces={edit @shows_forces}/>
    </div>
    <Board/>
    <Explanation/>
    <toasts.ToastList/>
    <tooltips.Tooltips/>
  </main>
}

view Explanation() {
  <footer class="explanation">
    <section>
      <h2>"Working it"</h2>
      <p>
        "Pull a handle or a slider, and it stays where you leave it. Drag anywhere in the room to move the arm. On a keyboard, A, S and D pull, Q, W and E pay out, and the arrows move."
        " In a puzzle the carriage stays put, and it's the threading that you change."
      </p>
    </section>
    <section>
      <h2>"Cords follow their guides"</h2>
      <p>
        "A cord bends each joint toward the side that it's threaded on. It does nothing through a middle guide, and nothing below its knot."
      </p>
    </section>
    <section>
      <h2>"The pull goes where it can"</h2>
      <p>
        "The softest joints bend most. Block one with a shoulder or a pin, and the cord that it would have taken up bends the others instead."
        " But a handle can hold only so much. Past that it slips, and the rest of its pull is lost. A lightly pulled handle slips sooner. While one slips, it shows a “!” and its reading says so."
      </p>
    </section>
    <section>
      <h2>"Nothing is glued"</h2>
      <p>
        "Only contact and friction hold a thing up. Turn on Forces to see each push, inside the wedge that friction allows. The soap's wedges are very thin."
      </p>
    </section>
  </footer>
}
