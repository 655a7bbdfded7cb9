import ../rules/tally { tally_of }
import ../tank/layout { Layout }
import ../tank/tank { grow_plants, with_ailing, with_gasping }

const pinch = 14 * 24

fn tend_for(edit sitter: Sitter, seconds: Int, edit tank: Tank, tally: Tally = tally_of(0, 0, 0)) {
  for _ in 0..seconds { sitter.tend(edit tank, tally, false) }
}

test "the sitter feeds a pinch every 16 seconds, counting from the keeper's own" {
  var sitter = Sitter(true), tank = Tank(Layout.bare())
  tend_for(edit sitter, 16, edit tank)
  expect tank.ledger.fed == pinch
  tend_for(edit sitter, 1, edit tank)
  expect tank.ledger.fed == 2 * pinch

  tend_for(edit sitter, 10, edit tank)
  sitter.skip_meal()
  tend_for(edit sitter, 15, edit tank)
  expect tank.ledger.fed == 2 * pinch
  tend_for(edit sitter, 1, edit tank)
  expect tank.ledger.fed == 3 * pinch
}

test "the sitter doesn't feed a tank that's thick with ammonia and nitrite" {
  var sitter = Sitter(true), tank = Tank(Layout.bare())
  tend_for(edit sitter, 16, edit tank, tally: tally_of(1400, 1450, 0))
  expect tank.ledger.fed == 0
  tend_for(edit sitter, 16, edit tank, tally: tally_of(1400, 1449, 2000))
  expect tank.ledger.fed == pinch
}

test "a meal is skipped if even one fish gasps, and the next is due 16 seconds later" {
  var sitter = Sitter(true), tank = with_gasping(Tank(Layout.bare()), [each(0..6)])
  tend_for(edit sitter, 1, edit tank)
  expect tank.ledger.fed == 0

  tank = with_gasping(tank, [])
  tend_for(edit sitter, 15, edit tank)
  expect tank.ledger.fed == 0
  tend_for(edit sitter, 1, edit tank)
  expect tank.ledger.fed == pinch
}

test "a fish that gasps only between meals doesn't put the next one off" {
  var sitter = Sitter(true), tank = Tank(Layout.bare())
  tend_for(edit sitter, 1, edit tank)
  tank = with_gasping(tank, [0])
  tend_for(edit sitter, 15, edit tank)
  tank = with_gasping(tank, [])
  tend_for(edit sitter, 1, edit tank)
  expect tank.ledger.fed == 2 * pinch
}

test "the sitter still prunes and changes the water while fish gasp" {
  var layout = Layout.bare(), sitter = Sitter(true)
  nitrogen = grow_plants(edit layout, [30], flakes: 7)
  var tank = with_gasping(Tank(layout, nitrogen: nitrogen), [0, 1, 2, 3, 4, 5])
  tend_for(edit sitter, 45, edit tank, tally: tally_of(0, 0, 2201))
  expect tank.ledger.fed == 7 * 24 and tank.ledger.pruned == (17 - 8) * 12
  expect tank.siphon.phase == :draining
}

test "the sitter changes the water only when nitrate has built up" {
  var sitter = Sitter(true), tank = Tank(Layout.bare())
  tend_for(edit sitter, 45, edit tank, tally: tally_of(0, 0, 2200))
  tend_for(edit sitter, 44, edit tank, tally: tally_of(0, 0, 2201))
  expect tank.siphon.phase == :idle
  tend_for(edit sitter, 1, edit tank, tally: tally_of(0, 0, 2201))
  expect tank.siphon.phase == :draining
}

test "the sitter leaves a cutting to grow, and cuts a fully grown plant back by half" {
  var layout = Layout.bare(), sitter = Sitter(true)
  (flakes, height) = each((1, F32(6)), (7, F32(8)))
  nitrogen = grow_plants(edit layout, [30], flakes)
  var tank = Tank(layout, nitrogen: nitrogen)
  tend_for(edit sitter, 14, edit tank)
  expect tank.layout.garden.plots[0]?.height() == height
  expect tank.ledger.pruned == if flakes == 1 { 0 } else { (17 - 8) * 12 }
}

// Runs the tank until this fish has died.
fn lose(edit tank: Tank, number: Size) {
  tank = with_ailing(tank, number, 1)
  for _ in 0..30 { tank.step() }
  expect not tank.school.members[number].is_living()
}

test "a meal is 7 flakes for every 3 living fish, rounded up, or 5 if none is living" {
  (living, units) = each((18, 1008), (7, 408), (6, 336), (2, 120), (1, 72), (0, 120))
  dead = if living < 18 { each(0, 1) } else { 0 }
  var sitter = Sitter(true), tank = Tank(Layout.bare(), fish: living + dead)
  if dead == 1 { lose(edit tank, 0) }
  tend_for(edit sitter, 1, edit tank)
  expect tank.ledger.fed == units
}

test "the sitter nets each fish once it has been dead for ten seconds, and leaves a weak one" {
  var sitter = Sitter(true), tank = Tank(Layout.bare(), fish: 3)
  lose(edit tank, 2)
  lose(edit tank, 0)
  for _ in 0..9 * 30 - 1 { tank.step() }
  tank = with_ailing(tank, 1, 5)
  tend_for(edit sitter, 1, edit tank)
  expect tank.school.members.map(fish => fish.id) == [0, 1, 2]

  tank.step()
  tend_for(edit sitter, 1, edit tank)
  expect tank.school.members.map(fish => fish.id) == [0, 1]

  for _ in 0..30 { tank.step() }
  tend_for(edit sitter, 1, edit tank)
  expect tank.school.members.map(fish => fish.id) == [1] and tank.school.died == 2
}
