// Reads a saved bench, so that damage to one part of it doesn't hide the rest.
import json { Json, RawJson }
import ./limits { Limits, everyday }
import ./watch { Watch }
import ./watches { Bench, are_alike }

// A saved Bench, with each of its parts still unread.
data Parts is Json {
  watches: List<RawJson>,
  next_id: RawJson?,
  defaults: RawJson?,
  set_aside: RawJson?,
  strays: json.Unknown,
}

// The parts of a save whose names the page doesn't know.
data Strays is Json { parts: json.Unknown }

// An unknown name counts as damage, since skipping a garbled "readings" would lose them all.
fn read_watch(part: RawJson) -> Watch? {
  json.decode_saved<Watch>(part.text()) catch _ { return none }
}

pub fn load(text: Str) -> Bench {
  whole = json.decode_saved<Bench>(text) catch _ { return rescue(text) }

  // A save that has lost its list of watches reads as an empty bench, so that gets a closer look.
  if whole.watches.is_empty() { return rescue(text) }
  Bench.restore(whole.watches, whole.next_id, whole.defaults, whole.set_aside)
}

fn rescue(text: Str) -> Bench {
  // Every sound watch is on the bench, and the text of every other has been set aside.
  claim if json.try_decode<Parts>(text) is some(saved) {
    are_alike(result.watches, saved.watches.filter_map(part => read_watch(part)))
      and every part in saved.watches {
        if read_watch(part) is none { result.set_aside.has(part.text()) }
      }
  } else {
    result.watches.is_empty() and result.set_aside == [text]
  }

  parts = json.try_decode<Parts>(text) else return Bench.restore([], none, everyday, [text])
  var set_aside = List<Text>()
  earlier = read_or_set_aside<List<Text>>(parts.set_aside, edit set_aside) else []
  defaults = read_or_set_aside<Limits>(parts.defaults, edit set_aside) else everyday

  // One of them may be the defaults, under a garbled name.
  strays = json.encode(Strays { parts: parts.strays })
  if strays != `{}` { set_aside.push(strays) }
  var watches = List<Watch>()
  for part in parts.watches {
    if read_watch(part) is some(watch) { watches.push(watch) } else { set_aside.push(part.text()) }
  }

  next_id = if parts.next_id is some(part) { json.try_decode<Int>(part.text()) } else { none }
  Bench.restore(watches, next_id, defaults, earlier + set_aside)
}

// An unknown name is damage here too, since skipping a garbled one could switch the check off.
fn read_or_set_aside<T: Json + Owned>(found: RawJson?, edit set_aside: List<Text>) -> T? {
  part = try found
  json.decode_strict<T>(part.text()) catch _ {
    set_aside.push(part.text())
    return none
  }
}
