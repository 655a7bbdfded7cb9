part of world

// The rules that `World.obey` claims of every order, each under its name in README.md.

// Rule: Empty tank starts afresh.
spec fn empty_tank_starts_afresh(after: World) -> Bool {
  after.tank.ledger.fed == 0
    and after.tank.biofilm.is_bare()
    and after.tank.school.members.is_empty()
    and after.tank.school.died == 0
    and after.follower is none
    and not after.sitter.is_on_duty
}

// Rule: The count goes on. No time passes either, so no unit changes form and no bacteria grow.
spec fn the_count_goes_on(before: World, after: World) -> Bool {
  after.tank.continues(before.tank) and after.tank.steps == before.tank.steps
}

// Rule: Each tool keeps to its job.
spec fn each_tool_keeps_to_its_job(order: Order, before: World, after: World) -> Bool {
  does_its_own_job(order, before, after) and does_no_other_job(order, before, after)
}

// The keeper can feed whenever there's room, whether or not fish gasp.
spec fn does_its_own_job(order: Order, before: World, after: World) -> Bool {
  if order == :overfeed or presses(:feed, order, before) {
    was_fed(before, after) or not before.tank.ledger.has_room_for_flake()
  } else if order == :scrub_everything {
    after.tank.biofilm.is_bare()
  } else if order is :hire_sitter(is_on_duty) {
    after.sitter.is_on_duty == is_on_duty
  }
}

spec fn does_no_other_job(order: Order, before: World, after: World) -> Bool {
  tool = if order is :press(_) | :move_to(_) { some(before.hand.tool) } else { none }
  (after.tank.ledger.fed == before.tank.ledger.fed or tool == :feed or order == :overfeed)
    and (after.tank.ledger.pruned == before.tank.ledger.pruned or tool == :prune)
    and (identical(after.tank.siphon, before.tank.siphon) or order == :change_water)
    and (after.sitter.is_on_duty == before.sitter.is_on_duty or order is :hire_sitter(_))
}

// Rule: Only you stock the tank.
spec fn only_you_stock_the_tank(order: Order, before: World, after: World) -> Bool {
  (earlier, school) = (before.tank.school, after.tank.school)
  if order == :add_fish {
    school.members.size == min(earlier.members.size + 1, stated.most_fish)
      and school.living() == earlier.living() + school.members.size - earlier.members.size
  } else if presses(:net, order, before) {
    school.arrived == earlier.arrived and school.members.size >= earlier.members.size - 1
  } else {
    identical(school, earlier)
  }
}

// Rule: Your feeding puts off the sitter. Overfeed doesn't, and nor does any other order.
spec fn your_feeding_puts_off_the_sitter(order: Order, before: World, after: World) -> Bool {
  next_meal = if was_fed(before, after) and order != :overfeed {
    before.sitter.clock + stated.seconds_between_meals
  } else {
    before.sitter.next_meal
  }

  after.sitter.clock == before.sitter.clock and after.sitter.next_meal == next_meal
}

// Rule: What you ring is chosen. Only Follow or a pinch moves the ring, though a catch may add to
// its story.
spec fn what_you_ring_is_chosen(order: Order, before: World, after: World) -> Bool {
  if presses(:follow, order, before) {
    after.follower?.is_chosen != false
  } else if presses(:feed, order, before) and was_fed(before, after) {
    after.follower?.is_chosen == true
  } else if lost_a_fish(before, after) and before.follower is some(earlier) {
    after.follower is some(followed) and followed.continues(earlier)
  } else {
    identical(after.follower, before.follower)
  }
}

// Rule: Fish come and go without nitrogen.
spec fn fish_come_and_go_without_nitrogen(order: Order, before: World, after: World) -> Bool {
  if order == :add_fish {
    identical(after.tank.ledger, before.tank.ledger)
  } else if presses(:net, order, before) {
    after.tank.ledger.keeps_forms_of(before.tank.ledger)
  }
}

// Rule: What leaves it paused leaves it alone. That's once the hand has let go, and apart from a
// catch, which starts the tank.
spec fn what_leaves_it_paused_leaves_it_alone(order: Order, before: World, after: World) -> Bool {
  if order is :release | :leave and after.hand.is_at_work() { return false }
  if not Deed.ordered(order, before.hand.tool).ends_a_pause() and not before.hand.is_at_work() {
    not after.hand.is_at_work()
      and identical(after.hand.falling, before.hand.falling)
      and (identical(after.tank, before.tank) or lost_a_fish(before, after))
  }
}

spec fn presses(tool: Tool, order: Order, before: World) -> Bool {
  order is :press(_) and before.hand.tool == tool
}

spec fn was_fed(before: World, after: World) -> Bool {
  after.tank.ledger.fed > before.tank.ledger.fed
}

spec fn lost_a_fish(before: World, after: World) -> Bool {
  after.tank.school.members.size < before.tank.school.members.size
}
