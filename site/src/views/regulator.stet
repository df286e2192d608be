// A close-up of the balance and its regulator.

// `angle` is how far the lever leans toward the plus, in degrees. With `is_nudging`, it keeps
// moving there from the middle.
pub view Regulator(angle: Int, is_nudging: Bool = false) {
  lean = if angle < 0 { "toward minus" } else if angle > 0 { "toward plus" } else { "centered" }

  <svg viewBox="-100 -124 200 200" role="img" aria-label="A regulator with its lever {lean}">
    <circle class="plate" cy="-24" r="96"/>
    <g class="balance">
      <circle class="screws" r="47"/>
      <circle r="43"/>
      <path d="M-43 0H43"/>
    </g>
    <path
      class="hairspring"
      d="M0 -14a16 16 0 0 1 0 32a20 20 0 0 1 0 -40a24 24 0 0 1 0 48a28 28 0 0 1 0 -56a32 32 0 0 1 0 64"
    />
    <path
      class="cock"
      d="M-12 8Q-22 -40 -66 -62A91 91 0 0 1 66 -62Q22 -40 12 8A14 14 0 0 1 -12 8Z"
    />
    for mark in -4..=4 {
      <path class="mark" d="M0 -84v9" transform="rotate({F64(mark) * 7.5})"/>
    }
    <text x="-49" y="-59">"−"</text>
    <text x="49" y="-59">"+"</text>
    <g class="lever" class.nudging={is_nudging} style.rotate="{angle}deg">
      <path d="M-4 0L0 -78L4 0Z"/>
      <circle r="11"/>
    </g>
    <circle class="jewel" r="5.5"/>
    if is_nudging {
      <path
        class="arrow"
        class.mirrored={angle < 0}
        d="M0 -102A102 102 0 0 1 32 -97m-5 -6l5 6l-8 2"
      />
    }
  </svg>
}
