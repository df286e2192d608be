import ./job { Rest }
import ./limits { fine, vintage }
import ./positions { Position }
import ./watch { Deed }

const start = Moment.epoch()

// C, B and A, with the ids 3, 2 and 1, and one reading each.
fn three_watches() -> Bench {
  var bench = Bench()
  bench.set_defaults(vintage)
  for name in ["A", "B", "C"] {
    id = bench.add(name, fine)
    bench.perform(id, :wind, start)
    bench.perform(id, :lay(:dial_up), start)
    bench.perform(
      id,
      :record(Rest { position: :dial_up, since: start }, none, id, 270),
      start + 60s,
    )
  }

  bench
}

fn contents(bench: Bench) -> List<Watch> { bench.watches.map(watch => watch.with_id(0)) }

type Move = time(Position) | other(Deed)

test "whatever she has done, the save loads as it was" (moves: List<Move>) {
  var bench = three_watches(), now = start + 1m
  for move in moves {
    match move {
      :time(position) => if bench.watches[1].job.round.includes(:full_wind, position) {
        bench.perform(2, :wind_anyway, now)
        bench.perform(2, :lay(position), now)
        bench.perform(2, :record(Rest { position, since: now }, none, 40, 270), now + 1h)
      }
      :other(deed) => bench.perform(2, deed, now) catch _ { continue }
    }

    now += 2h
  }

  expect load(json.encode(bench)) == bench
}

test "whichever letter or digit of a watch is changed, its neighbors load and its reading is kept" {
  bench = three_watches()
  (saved, sound) = (json.encode(bench), json.encode(bench.watches[1]))
  for at, byte in sound.bytes {
    if byte is not 'a'..='z' | '0'..='9' { continue }
    damaged = "{sound[..at]}{if byte.is_digit() { "9" } else { "q" }}{sound[at + 1..]}"
    loaded = load(saved.replace(sound, damaged))
    expect contents(loaded).first() == contents(bench).first()
    expect contents(loaded).last() == contents(bench).last() and loaded.defaults == vintage
    if loaded.watches.size == 3 {
      expect loaded.set_aside.is_empty() and loaded.watches[1].job.round.readings.size == 1
    } else {
      expect loaded.set_aside == [damaged]
    }

    expect load(json.encode(loaded)) == loaded
  }
}

test "whichever name in a save is garbled, what it held is set aside" {
  var bench = three_watches()
  if each(false, true) {
    for id in 1..=3 { bench.remove(id) }
  }

  bench = Bench.restore(
    bench.watches,
    bench.next_id,
    Limits { ..vintage, checks_next_day: true, min_next_day_amplitude: 180, max_drift: 50 },
    ["earlier"],
  )
  saved = json.encode(bench)
  expect load(saved) == bench
  for at in 0..saved.size {
    if not saved[at..].starts_with(`":`) { continue }
    loaded = load("{saved[..at]}zz{saved[at..]}")
    expect loaded.set_aside.any(text => text.contains(`zz":` + saved[at + 2..at + 3]))
    expect load(json.encode(loaded)) == loaded
  }
}

test "whichever character of a save is lost, the defaults stay or something is set aside" {
  bench = three_watches()
  saved = json.encode(bench)
  for at, byte in saved.bytes {
    if byte.is_digit() or byte == '-' { continue }  // Another number in range can't be told apart.
    loaded = load("{saved[..at]}{saved[at + 1..]}")
    expect loaded.defaults == vintage or not loaded.set_aside.is_empty()
  }
}

test "anything else in a watch's place is set aside as it was written" {
  bench = three_watches()
  damaged = each("null", "7", "[ 1 ]", `{"id":2,"id":2}`, `"\ud83d"`)
  loaded = load(json.encode(bench).replace(json.encode(bench.watches[1]), damaged))
  expect loaded.watches == [bench.watches[0], bench.watches[2]] and loaded.set_aside == [damaged]
}

test "a save that can't be split into watches is set aside whole" {
  text = each("", "not a save", "[]", `{}`, `{"watches":null}`, `{"watches":[{"id":1}`)
  loaded = load(text)
  expect loaded.watches.is_empty() and loaded.set_aside == [text] and loaded.defaults == everyday
}

test "damaged defaults go back to the everyday ones" {
  bench = three_watches()
  loaded = load(json.encode(bench).replace("190", "999"))
  expect loaded.watches == bench.watches and loaded.defaults == everyday
  expect loaded.set_aside == [json.encode(vintage).replace("190", "999")]
}

test "the defaults are set aside under any other name, or if they're null" {
  bench = three_watches()
  name = each("defaultz", "Defaults", "", "strays", "parts", "é")
  loaded = load(json.encode(bench).replace("defaults", name))
  expect loaded.watches == bench.watches and loaded.defaults == everyday
  expect loaded.set_aside == ["\{\"{name}\":{json.encode(vintage)}\}"]
  expect load(json.encode(bench).replace(json.encode(vintage), "null")).set_aside == ["null"]
}

test "a garbled name in the defaults doesn't quietly switch the check off" {
  var bench = three_watches()
  bench.set_defaults(Limits { ..vintage, checks_next_day: true })
  loaded = load(json.encode(bench).replace("checks_next_day", "checks_next_dax"))
  expect loaded.watches == bench.watches and loaded.defaults == everyday
  expect loaded.set_aside.size == 1
}

test "what was set aside is kept beside new damage, and even if it's damaged in turn" {
  expect load(`{"watches":[7],"set_aside":["B"]}`).set_aside == ["B", "7"]
  expect load(`{"watches":[],"set_aside":["B",7]}`).set_aside == [`["B",7]`]
}

test "a damaged id hides no watch, and no old address leads to the wrong one" {
  bench = three_watches()
  id = each(-1, 1, 3, 7, Int.max_value())
  loaded = load(json.encode(bench).replace(`"id":2`, `"id":` + "{id}"))
  expect contents(loaded) == contents(bench) and loaded.watches.all(watch => watch.id > 3)
}

test "a damaged count of ids changes nothing" {
  bench = three_watches()
  damaged = each("2", "-1", "null", `"four"`, "9223372036854775807")
  expect load(json.encode(bench).replace(`"next_id":4`, `"next_id":` + damaged)) == bench
}

test "a removed watch's id isn't used again after a load" {
  var bench = three_watches()
  bench.remove(3)
  bench = load(json.encode(bench))
  expect bench.add("D", everyday) == 4
}
