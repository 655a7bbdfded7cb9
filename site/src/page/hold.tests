const mouse = Input.pointer(1)
const here = vec2(30, 10)

test "while one input holds the tool, nothing that another does is heard" {
  var hold = Hold()
  expect hold.hear(mouse, :pressed(here)) == :press(here)
  other = each(Input.keyboard, Input.pointer(2))
  there = vec2(5, 5)
  for signal in [Signal.pressed(there), :moved(there), :let_go, :withdrawn, :found_up, :strayed] {
    expect hold.hear(other, signal) is none
  }

  expect hold.holder == mouse and hold.aim == here
}

test "however a hold ends, the tool stops and another input can press" {
  (ending, last) = each(
    (Signal.let_go, Order.release),
    (Signal.withdrawn, Order.leave),
    (Signal.found_up, Order.leave),
  )

  var hold = Hold()
  _ = hold.hear(mouse, :pressed(here))
  expect hold.hear(mouse, ending) == last
  expect hold.hear(:keyboard, :pressed(hold.aim)) == :press(here)
}

test "a pointer that only hovers takes the hand off the tank with it, and one that drags doesn't" {
  var hold = Hold()
  expect hold.hear(mouse, :moved(here)) == :move_to(here)
  expect hold.hear(mouse, :found_up) is none
  expect hold.hear(mouse, :strayed) == :leave

  _ = hold.hear(mouse, :pressed(here))
  expect hold.hear(mouse, :strayed) is none
  expect hold.holder == mouse
}
