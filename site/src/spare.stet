// What's set aside from a damaged save is saved with the bench, so that no save can drop it. It's
// also copied here, where further damage to the bench can't reach it.
import json { Json }
import storage
import ./saving

pub const key = "regulating-a-watch-set-aside"

data Spare is Json { texts: List<Text> }

live slot = storage.slot(
  key,
  Spare { texts: [] },
  from_text: text => read_spare(text),
  area: :unsent,
  shows_notice: false,
)

live uncopied = saving.slot.value.set_aside.filter(text => not @slot.value.texts.has(text))

// All that's set aside, whichever of the two has it.
pub live set_aside = @slot.value.texts + @uncopied

fn read_spare(text: Str) -> Spare { json.try_decode<Spare>(text) else Spare { texts: [text] } }

fn Spare.add(edit self, texts: [Text]) { @texts.append(texts.filter(text => not @texts.has(text))) }

// This doesn't follow the spare, or it would put back what another tab is discarding.
task follow_bench {
  restart on saving.slot.value.set_aside

  if not @uncopied.is_empty() { keep(@uncopied) }
}

fn keep(texts: [Text]) { change(spare => spare.add(texts)) }

pub fn discard(texts: [Text]) {
  change(spare => spare.texts.retain(text => not texts.has(text)))
}

// Once a slot's save has failed, its `change` won't save over another tab's, nor take that in.
fn change(make_change: pure fn(edit Spare)) {
  if not @slot.has_failed { return @slot.change(make_change) }
  var spare = Storage.get(:unsent, key).map(read_spare) else Spare { texts: [] }
  spare.add(@slot.value.texts)
  make_change(edit spare)
  @slot.set(spare)
}
