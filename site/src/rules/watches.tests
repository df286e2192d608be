import json
import ./watch { Details }

const start = Moment.epoch()

fn bench_of(names: [Str]) -> Bench {
  var bench = Bench()
  for name in names { _ = bench.add(name, everyday) }
  bench
}

test "a deed is done to the one watch that it's for" {
  var bench = bench_of(["Seamaster", "Tank", "Reverso"])
  shown = Details { name: "Tank", limits: everyday }
  bench.perform(2, :revise(shown, Details { ..shown, name: " Tank Solo " }), start)
  bench.perform(2, :adjust(work: :slowed, note: ""), start)
  expect bench.watches.map(watch => "{watch.name}, round {watch.job.round_number()}")
    == ["Reverso, round 1", "Tank Solo, round 2", "Seamaster, round 1"]
}

test "a deed for a removed watch doesn't reach the one that came after it" {
  var bench = bench_of(["Seamaster"])
  bench.remove(1)
  expect bench.add("Tank", everyday) == 2
  bench.perform(1, :wind, start)
  expect bench.watches.map(watch => watch.job.wound_at) == [none]
}

test "a saved bench loads, unless its ids could mix two watches up" {
  bench = bench_of(["Seamaster", "Tank"])
  saved = json.encode(bench)
  expect json.try_decode<Bench>(saved) == bench
  expect json.try_decode<Bench>(saved.replace(`"id":2`, `"id":1`)) is none
  expect json.try_decode<Bench>(saved.replace(`"next_id":3`, `"next_id":2`)) is none
}
