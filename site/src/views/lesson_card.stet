// Offers a practice watch, with a sketch of the dots that it will give.
import ../rules/practice { Lesson, Practice, practice_limits }

pub view LessonCard(lesson: Lesson, on.choose) {
  <button class="plain panel" aria-label="Practice on {lesson.title}" on.click={on.choose()}>
    <Sketch practice={Practice { lesson }}/>
    <b>{lesson.title}</b>
    <span class="muted">{lesson.story}</span>
  </button>
}

// One unit across is a tenth of a second a day.
view Sketch(practice: Practice) {
  band = practice_limits.band

  <svg viewBox="-180 0 500 150" aria-hidden="true">
    <rect x={band.low} y="-5" width={band.width()} height="160"/>
    for row, position in practice_limits.positions key row {
      <circle
        data-position={position.name}
        cx={practice.display(position).rate}
        cy={23 + row * 26}
        r="12"
      />
    }
  </svg>
}
