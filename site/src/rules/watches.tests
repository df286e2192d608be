import json
import ./limits { fine, vintage }
import ./watch { Details }

const start = Moment.epoch()

fn bench_of(names: [Str]) -> Bench {
  var bench = Bench()
  for name in names { _ = bench.add(name, everyday) }
  bench
}

test "a deed is done to the one watch that it's for" {
  var bench = bench_of(["Seamaster", "Tank", "Reverso"])
  shown = Details { name: "Tank", limits: everyday }
  bench.perform(2, :revise(shown, Details { ..shown, name: " Tank Solo " }), start)
  bench.perform(2, :adjust(work: :slowed, note: ""), start)
  expect bench.watches.map(watch => "{watch.name}, round {watch.job.round_number()}")
    == ["Reverso, round 1", "Tank Solo, round 2", "Seamaster, round 1"]
}

test "a deed for a removed watch doesn't reach the one that came after it" {
  var bench = bench_of(["Seamaster"])
  bench.remove(1)
  expect bench.add("Tank", everyday) == 2
  bench.perform(1, :wind, start)
  expect bench.watches.map(watch => watch.job.wound_at) == [none]
}

test "a saved bench loads, unless its ids could mix two watches up" {
  bench = bench_of(["Seamaster", "Tank"])
  saved = json.encode(bench)
  expect json.try_decode<Bench>(saved) == bench
  expect json.try_decode<Bench>(saved.replace(`"id":2`, `"id":1`)) is none
  expect json.try_decode<Bench>(saved.replace(`"next_id":3`, `"next_id":2`)) is none
}

fn describe(bench: Bench) -> List<Text> {
  bench.watches.map(watch => "{watch.id} {watch.name}, round {watch.job.round_number()}")
}

fn adjusted(take bench: Bench, id: Int) -> Bench {
  bench.perform(id, :adjust(work: :slowed, note: ""), start)
  bench
}

fn without(take bench: Bench, id: Int) -> Bench {
  bench.remove(id)
  bench
}

test "unsaved work joins another tab's, where they changed different watches" {
  base = bench_of(["A", "B", "C", "D"])
  joined = join(without(adjusted(base, 2), 4), base, without(adjusted(base, 1), 3))
  expect describe(joined.bench) == ["2 B, round 2", "1 A, round 2"] and joined.moved.is_empty()
}

test "where both changed a watch, the other tab's stands, and the unsaved one becomes a copy" {
  base = bench_of(["A"])
  ours = adjusted(adjusted(base, 1), 1)
  changed = join(adjusted(base, 1), base, ours)
  expect describe(changed.bench) == ["2 A (copy), round 3", "1 A, round 2"]
  removed = join(without(base, 1), base, ours)
  expect describe(removed.bench) == ["2 A (copy), round 3"]
  expect changed.moved == [Moved { old_id: 1, id: 2, is_copy: true }]
  expect removed.moved == changed.moved
  expect join(ours, base, ours).bench == ours
}

test "an unsaved removal gives way to another tab's work on that watch" {
  base = bench_of(["A"])
  expect join(adjusted(base, 1), base, without(base, 1)).bench == adjusted(base, 1)
}

test "an unsaved watch keeps its id unless another tab has used it, and no id is used again" {
  base = bench_of(["A"])
  ours = without(bench_of(["A", "Mine", "Gone"]), 3)
  var alone = join(adjusted(base, 1), base, ours)
  expect describe(alone.bench) == ["2 Mine, round 1", "1 A, round 2"] and alone.moved.is_empty()
  expect alone.bench.add("Next", everyday) == 4
  clash = join(bench_of(["A", "Theirs"]), base, ours)
  expect describe(clash.bench) == ["3 Mine, round 1", "2 Theirs, round 1", "1 A, round 1"]
  expect clash.moved == [Moved { old_id: 2, id: 3, is_copy: false }]
}

test "unsaved defaults and discards are kept, unless another tab has set the defaults too" {
  base = Bench.restore([], none, everyday, ["old", "kept"])
  ours = Bench.restore([], none, fine, ["kept"])
  theirs = Bench.restore([], none, each(everyday, vintage), ["old", "kept", "new"])
  bench = join(theirs, base, ours).bench
  expect bench.defaults == (if theirs.defaults == everyday { fine } else { vintage })
  expect bench.set_aside == ["kept", "new"]
}
