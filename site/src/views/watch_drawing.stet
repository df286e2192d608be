// The watch on the timing machine's stand. It's a stack of flat pictures that CSS turns in three
// dimensions, so that each change of position shows how to move the real one.
import ../rules/positions { Position }
import ./watch_sides { CaseOutline, Dial, Mood, Movement }

// `settled` runs from 0 to 1, and fills the ring around the watch.
pub view WatchDrawing(
  position: Position,
  mood: Mood,
  settled: F64 = 0.0,
  is_winding: Bool = false,
) {
  <div
    class="scene"
    role="img"
    aria-label="A watch lying {position.label.lower_ascii()}"
    data-position={position.name}
    data-mood={mood.name}
  >
    <Backdrop settled={settled}/>
    <div class="space">
      <div class="holder">
        for depth in -11..=-7 { <div class="pad" style.translate="0 0 {depth}cqw"></div> }
        <div class="watch">
          <svg class="back" viewBox="-130 -130 260 260"><Movement/></svg>
          for depth in -4..=4 {
            <svg class="edge" viewBox="-130 -130 260 260" style.translate="0 0 {depth}cqw">
              <CaseOutline/>
            </svg>
          }
          <svg class="front" viewBox="-130 -130 260 260"><Dial mood={mood}/></svg>
        </div>
      </div>
    </div>
    <Flourishes mood={mood}/>
    if is_winding {
      <svg viewBox="0 0 100 100"><path class="winding" d="M90 56q6 -14 -4 -28m0 4v-4h4"/></svg>
    }
  </div>
}

view Backdrop(settled: F64) {
  <svg viewBox="0 0 100 100">
    <circle class="halo" cx="50" cy="50" r="48"/>
    if settled > 0.0 {
      <circle class="ring" cx="50" cy="50" r="48" pathLength="1" stroke-dasharray="{settled} 1"/>
    }
    <rect class="post" x="46" y="50" width="8" height="39"/>
    <path class="foot" d="M35 90q0 -4 6 -4h18q6 0 6 4z"/>
  </svg>
}

view Flourishes(mood: Mood) {
  <svg class="flourishes" viewBox="0 0 100 100">
    if mood is :asleep {
      for step in 0..3 {
        <text x={86 + step * 4} y={14 - step * 4} font-size={6 + step * 2}>"z"</text>
      }
    }
    if mood is :delighted {
      for i, (x, y) in [(20, 26), (78, 22), (13, 58), (86, 66), (50, 8)] key i {
        <path d="M{x} {y}m0 -4q0 4 4 4q-4 0 -4 4q0 -4 -4 -4q4 0 4 -4z"/>
      }
    }
  </svg>
}
