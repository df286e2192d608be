// The first screen.
import ../rules/positions { Position }
import ./watch_drawing { WatchDrawing }

pub view Home() {
  <main>
    <section class="hero">
      <div class="pitch">
        <h1>"Regulating a Watch"</h1>
        <p>
          "Time it in each position, and see whether the regulator can bring it in "
          "before you spend an afternoon nudging."
        </p>
      </div>
      <TurningWatch/>
    </section>
  </main>
}

// It goes through the positions once, and then keeps still.
view TurningWatch() {
  var position = Position.crown_right

  task show_positions {
    for next in Position.all {
      await sleep(2500ms)
      @position = next
    }
  }

  <figure>
    <WatchDrawing position={@position} mood={:awake}/>
    <figcaption>{@position.label}</figcaption>
  </figure>
}
