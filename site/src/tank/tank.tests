import ../rules/tally { Tally }
import ../rules/unit { Form }
import ./gravel { Gravel }

pub fn run_for(edit tank: Tank, seconds: Int) {
  for _ in 0..seconds * steps_per_second { tank.step() }
}

// A new tank with gravel and a filter, but no plants or bacteria.
fn graveled() -> Tank { Tank(Layout { ..Layout.bare(), gravel: Gravel.banked() }) }

fn count(tank: Tank, form: Form) -> Int { Tally(tank.ledger.units).of(form) }

test "a flake falls in one piece, and comes to rest on the gravel" {
  var tank = graveled()
  tank.layout.filter.is_running = false
  tank.sprinkle(30, 1, 0)
  run_for(edit tank, 25)

  crumbs = tank.ledger.units.filter(unit => unit.form() == :food)
  expect crumbs.size > 1 and crumbs.all(crumb => crumb.at == crumbs[0].at)
  expect 0.3 < tank.layout.gravel.floor_at(crumbs[0].at.x) - crumbs[0].at.y <= 0.5
}

test "in a new tank, ammonia peaks first, then nitrite, and then nitrate is left" {
  set_time_limit(120s)
  var tank = graveled(), ammonia = List<Int>(), nitrite = List<Int>()
  tank.sprinkle(30, 50, 10)
  for _ in 0..20 {
    run_for(edit tank, 10)
    ammonia.push(count(tank, :ammonia))
    nitrite.push(count(tank, :nitrite))
  }

  expect peak_of(ammonia) + 2 <= peak_of(nitrite) < 19
  expect count(tank, :nitrate) > 700
  expect tank.ledger.units.size == 1200
}

fn peak_of(counts: [Int]) -> Int {
  counts.find(counts.max() else 0) else panic("there are no counts")
}
