// The guide's big drawing for each step.
import ../rules/step { Step }
import ../rules/watch { Watch }
import ./practice_machine { PracticeMachine }
import ./regulator { Regulator }
import ./watch_drawing { WatchDrawing }
import ./watch_sides { Mood }

fn mood_for(step: Step, time_left: Duration) -> Mood {
  match step {
    :settle(_) if time_left > 0s => :asleep
    :run_down(_) => :asleep
    :conclude(:pass) => :delighted
    :conclude(:inspect(_)) => :worried
    else => :awake
  }
}

pub view Picture(watch: Watch, step: Step, time_left: Duration) {
  <div class="picture">
    if step is :conclude(:regulate(slide)) {
      <Regulator angle={if slide.best < 0 { -15 } else { 15 }} is_nudging={true}/>
    } else {
      <WatchDrawing
        position={step.position() else :crown_right}
        mood={mood_for(step, time_left)}
        settled={1.0 - time_left.float_seconds() / watch.job.settling_time().float_seconds()}
        is_winding={step is :wind(_)}
      />
    }
    if watch.practice is some(practice) and step is :settle(rest) {
      <PracticeMachine
        display={practice.display(rest.position, time_left)}
        is_steady={time_left == 0s}
      />
    }
  </div>
}
