// The flat pictures that the watch is built from. Each is centered on 0, 0, with the crown at 3.

pub type Mood = awake | asleep | delighted | worried

// The outline of the case, with its lugs and its crown.
pub view CaseOutline() {
  <g class="case">
    for x in [-56, 40] { <rect x={x} y="-118" width="16" height="236" rx="8"/> }
    <rect x="90" y="-7" width="24" height="14"/>
    <circle r="100"/>
    <rect class="crown" x="107" y="-21" width="22" height="42" rx="8"/>
    <path class="knurl" d="M112 -12h12M112 -4h12M112 4h12M112 12h12"/>
  </g>
}

pub view Dial(mood: Mood) {
  <CaseOutline/>
  <circle class="dial" r="88"/>
  for hour in 1..12 {
    <path class="hour" class.quarter={hour % 3 == 0} d="M0 -79v7" transform="rotate({hour * 30})"/>
  }
  <text class="twelve" y="-62">"12"</text>
  <Face mood={mood}/>
  <path class="second-hand" d="M0 12V-58"/>
  <circle class="nose" r="5"/>
}

// The hands stand at twenty past eight, where they make a mustache.
view Face(mood: Mood) {
  <g class="face">
    for x in [-27, 27] {
      <g transform="translate({x} -22)"><Eye mood={mood}/></g>
      <ellipse class="cheek" cx={x * 9 / 5} cy="3" rx="11" ry="8"/>
    }
    <path class="hands" d="M-24 13L0 0L33 18"/>
    match mood {
      :awake => <path d="M-21 35Q0 57 21 35"/>
      :asleep => <path d="M-10 41Q0 49 10 41"/>
      :delighted => <path class="grin" d="M-23 33H23C20 64 -20 64 -23 33Z"/>
      :worried => <path d="M-17 49Q0 33 17 49M-39 -39L-19 -47M39 -39L19 -47"/>
    }
  </g>
}

view Eye(mood: Mood) {
  match mood {
    :asleep => <path d="M-10 0Q0 10 10 0"/>
    :delighted => <path d="M-10 4Q0 -12 10 4"/>
    :awake | :worried => <g class="open-eye">
      <ellipse rx="8" ry="11"/>
      <circle cx="3" cy="-4" r="3"/>
    </g>
  }
}

// The movement, as it's seen with the case back off.
pub view Movement() {
  <g transform="scale(-1 1)"><CaseOutline/></g>
  <circle class="plate" r="88"/>
  <path class="bridge" d="M-83 6A83 83 0 0 1 74 -38Q60 -14 24 -22T-22 14Q-50 30 -83 6Z"/>
  <g transform="translate(-4 -48)"><Wheel radius={26}/></g>
  <g transform="translate(-47 -24)"><Wheel radius={19}/></g>
  <g transform="translate(20 34)">
    <g class="balance">
      <circle r="38"/>
      <path d="M0 0V-38M0 0L33 19M0 0L-33 19"/>
      <path
        class="hairspring"
        d="M0 -7a8 8 0 0 1 0 16a11 11 0 0 1 0 -22a14 14 0 0 1 0 28a17 17 0 0 1 0 -34a20 20 0 0 1 0 40"
      />
    </g>
    <path class="bridge" d="M-2 -9A9 9 0 0 1 4 8L-66 34Q-80 24 -88 10Z"/>
  </g>
  for i, (x, y) in [(20, 34), (46, -42), (-44, 8)] key i {
    <circle class="jewel" cx={x} cy={y} r="5"/>
  }
}

view Wheel(radius: Int) {
  <circle class="wheel" r={radius}/>
  <circle class="screw" r="6"/>
}
