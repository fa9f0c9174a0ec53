import ./bench { Bench }
import ./testing/stepping { run_for }

// The water in one tank, after each second.
fn history(example: Example, tank: Size, seconds: Size) -> List<Int> {
  var bench = Bench(example.rig()), amounts = List<Int>()
  for _ in 0..seconds {
    run_for(edit bench, 1)
    amounts.push(bench.rig.tanks[tank].water)
  }

  amounts
}

// How many times the amounts go from above `high` to below `low`.
fn flushes(amounts: [Int], high: Int, low: Int) -> Int {
  var count = 0, is_full = false
  for amount in amounts {
    if amount > high { is_full = true }
    if is_full and amount < low { (count, is_full) = (count + 1, false) }
  }

  count
}

test "the fish tank's siphon keeps pace with its tap, and nothing spills" {
  var bench = Bench(Example.fish_tank.rig())
  run_for(edit bench, 240)
  expect bench.rig.hoses[0].air() == 0 and bench.rig.hoses[0].stretches[0].traveled > 18_000
  expect 5500 < bench.rig.tanks[0].surface() < 7100 and bench.rig.tanks[1].surface() < 3950
}

test "the greedy cup fills and empties over and over, and never reaches its rim" {
  amounts = history(:greedy_cup, 0, 240)
  expect flushes(amounts, high: 1800, low: 200) >= 3
  expect amounts.all(amount => amount < 2300)
}

test "Heron's fountain throws water above its own basin, with the same air all along" {
  var bench = Bench(Example.heron.rig())
  run_for(edit bench, 10)
  air = bench.rig.enclosed_air()
  for _ in 0..30 {
    run_for(edit bench, 1)
    expect bench.rig.room.drops.any(drop => drop.at.y > 70)
    expect bench.rig.enclosed_air() == air and bench.rig.room.drained == 0
  }
}

test "the flask's thin air keeps sucking up a jet" {
  var bench = Bench(Example.flask.rig())
  run_for(edit bench, 180)
  (flask, beaker) = (bench.rig.tanks[0], bench.rig.tanks[1])
  expect flask.air_pressure() < -2500 and 4950 < flask.surface() < 6000
  expect bench.rig.hoses[1].air() == 0 and 3400 < beaker.surface() < 5800
}

test "tanks of five shapes settle to one level" {
  var bench = Bench(Example.levels.rig())
  run_for(edit bench, 90)
  first = bench.rig.tanks[0].surface()
  expect bench.rig.tanks.all(tank => (tank.surface() - first).abs() < 100)
  expect bench.rig.room.drained == 0
}

test "every cup and bowl in the mill keeps flushing" {
  tank = each(0..9)
  capacity = Example.mill.rig().tanks[tank].shape.capacity()
  expect flushes(history(:mill, tank, 200), high: capacity * 45 / 100, low: capacity / 4) >= 2
}

test "the open bottle keeps squirting, and the sealed one soon stops" {
  var bench = Bench(Example.bottles.rig())
  run_for(edit bench, 20)
  held = bench.rig.tanks[1].water
  run_for(edit bench, 100)
  expect bench.rig.tanks[1].water == held and 6000 < bench.rig.tanks[0].surface() < 7600
}

// The water in each tank, how far each hose has run, and what has drained.
fn figures_after_a_minute(example: Example) -> (List<Int>, List<Int>, Int) {
  var bench = Bench(example.rig())
  run_for(edit bench, 60)
  rig = bench.rig
  (rig.tanks.map(it => it.water), rig.hoses.map(it => it.stretches[0].traveled), rig.room.drained)
}

test figures_after_a_minute {
  :fish_tank  => ([6178, 1914], [5376, 5376], 5250)
  :greedy_cup => ([1139, 2850], [3279], 976)
  :heron      => ([875, 767, 2785], [2226, 2090, 1845], 0)
  :flask      => ([412, 1764, 1560], [2500, 2208], 1137)
  :levels     => ([2709, 2026, 1266, 1052, 2062], [2859, 1101, 172, -1034], 0)
  :bottles    => ([2938, 2763, 1508], [2138, 1678, 1030, 55], 3632)
  :mill       => ([402, 571, 298, 684, 608, 79, 619, 651, 79], [1231, 901, 2083, 893, 880, 2227, 905, 857, 2394], 6452)
  :garden     => ([5448, 1016], [2622, 1820], 0)
}

test "the water garden goes round for ten minutes with no tap, and spills nothing" {
  set_time_limit(120s)
  var bench = Bench(Example.garden.rig()), amounts = List<Int>()
  poured = bench.poured
  for _ in 0..600 {
    run_for(edit bench, 1)
    amounts.push(bench.rig.tanks[1].water)
  }

  expect flushes(amounts, high: 900, low: 150) >= 10
  expect bench.rig.taps.is_empty() and bench.poured == poured and bench.rig.room.drained == 0
}

test "whenever its pump is switched off, the water garden rests with water above the valve" {
  set_time_limit(120s)
  var bench = Bench(Example.garden.rig())
  run_for(edit bench, 12 + each(0..15) * 3)
  running = bench.rig.hoses[0].pump else panic("it has a pump")
  bench.apply(:set_pump(0, Pump { ..running, is_on: false }))
  run_for(edit bench, 60)
  rested = copy bench
  run_for(edit bench, 10)
  expect bench == rested and bench.rig.hoses[0].air() == 0 and bench.rig.room.drained == 0
}
