import shading { vec2 }
import ../rules/ledger { Ledger, hurry_to }
import ../tank/established
import ../tank/gravel { Gravel }
import ../tank/layout { Layout }

fn follow_for(edit follower: Follower, edit tank: Tank, seconds: Int) {
  for _ in 0..seconds * drift.steps_per_second {
    tank.step()
    follower.watch(tank)
  }
}

// The story's forms, with a swallowed flake's two chapters as one.
fn forms_in(story: [Chapter]) -> List<Form> {
  Set.of(story.filter_map(chapter => chapter.form)).keys()
}

test "a unit's story runs from a flake through each form in turn" {
  set_time_limit(120s)
  var tank = established.tank()
  tank.sprinkle(30, 1, 0)
  var follower = newest(tank) else panic("it has just been fed")
  while follower.story.last()?.form != :nitrate and tank.time() < 400 {
    follow_for(edit follower, edit tank, 1)
  }

  expect follower.story[0].text == "In a flake of food"
  expect forms_in(follower.story)[..4] == [:food, :ammonia, :nitrite, :nitrate]
  expect follower.story.any(chapter => chapter.text.starts_with("Made into nitrite "))
  expect follower.trail.last()?.at == tank.ledger.find(follower.latest.id)?.at
}

test "the story says how a unit left the tank" {
  var tank = established.tank()
  var shallow = nearest_to(vec2(60, 3), tank, 0) else panic("there's nitrogen near the surface")
  var leaf = Follower(tank.ledger.units[0], tank)
  tank.change_water()
  tank.cut(0, 0)
  follow_for(edit shallow, edit tank, 4)
  leaf.watch(tank)
  expect shallow.story.last()?.text == "Gone with the old water"
  expect leaf.story.map(chapter => chapter.text) == ["In a leaf", "Pruned away"]
}

test "no story says that a flake went with the old water" {
  var tank = Tank(Layout.bare(), percent: 100)
  tank.sprinkle(34, 170, 28)
  for _ in 0..90 { tank.step() }
  var followers = tank.ledger.units.map(unit => Follower(unit, tank))
  tank.change_water()
  while tank.siphon.phase == :draining {
    tank.step()
    for edit follower in followers { follower.watch(tank) }
  }

  told = followers.map(follower => follower.story.map(chapter => chapter.text))
  expect told.has(["In a flake of food", "Rotted into ammonia", "Gone with the old water"])
  expect told.count(texts => texts == ["In a flake of food", "Gone with the old water"]) == 0
}

test "the story says where the bacteria ate" {
  (at, where_eaten) = each((vec2(6.5, 12), "in the sponge"), (vec2(60, 33), "in the gravel"))
  var nitrogen = Ledger()
  nitrogen.add_flake(at)
  hurry_to(:ammonia, edit nitrogen)
  var tank =
    Tank(Layout { ..Layout.bare(), gravel: Gravel.banked() }, percent: 100, nitrogen: nitrogen)
  tank.run_pump(false)
  var follower = newest(tank) else panic("it has just been fed")
  while follower.story.size == 1 and tank.time() < 20 { follow_for(edit follower, edit tank, 1) }
  expect follower.story[1].text == "Made into nitrite {where_eaten}"
}

test "a tap picks nothing where there's no nitrogen near" {
  var tank = Tank(Layout.bare())
  expect nearest_to(vec2(30, 0), tank, 0) is none
  tank.sprinkle(30, 1, 0)
  expect nearest_to(vec2(30, 0), tank, 0) is not none and nearest_to(vec2(40, 0), tank, 0) is none
}
