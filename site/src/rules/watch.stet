// One watch, and all that can be done to it.
import json { Json }
import ./job { Job, Rest }
import ./limits { Limits }
import ./positions { Position }
import ./practice { Lever, Practice }
import ./round { Adjustment, Work }
import ./units { Amplitude, Rate }

// What a view may ask for. None holds a job or the present time, so a view can't supply its own.
pub type Deed =
  | wind
  | lay(Position)
  | pick_up
  | record(rest: Rest, rate: Rate, amplitude: Amplitude)
  | reopen
  | adjust(work: Work, note: Text)
  | adjust_practice(lever: Lever, looks_inside: Bool)
  | revise(name: Text, limits: Limits)

pub type Watch {
  pub readonly key id: Int,
  pub readonly name: Text,
  pub readonly job: Job,
  pub readonly practice: Practice?,
}

pub Watch is Json

pub fn Watch.new(id: Int, name: Str, limits: Limits, practice: Practice?) -> Watch {
  Watch { id, name: name_or_number(name, id), job: Job(limits), practice }
}

pub fn Watch.perform(edit self, deed: Deed, now: Moment) {
  match deed {
    :wind => @job.wind(now)
    :lay(position) => @job.lay(position, now)
    :pick_up => @job.pick_up()
    :record(rest, rate, amplitude) => @job.record(rest, rate, amplitude, now)
    :reopen => @job.reopen()
    :adjust(work, note) => @job.adjust(Adjustment { work, note, made_at: now })
    :adjust_practice(lever, looks_inside) => if edit @practice is some(practice) {
      @job.adjust(practice.work_on(lever, looks_inside, now) else return)
    }
    :revise(name, limits) => {
      @name = name_or_number(name, @id)
      @job.set_limits(limits)
    }
  }
}

fn name_or_number(name: Str, id: Int) -> Text {
  if name.is_blank() { "Watch {id}" } else { name.trim() }
}
