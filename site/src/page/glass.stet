// The canvas, which turns the pointer and the keys into orders for the hand.
import browser
import shading { Vec2, vec2 }
import ../draw/stage
import ../rules/grid
import ./session

fn place_of(event: PointerEvent) -> Vec2 {
  size = vec2(F32(max(event.width, 1.0)), F32(max(event.height, 1.0)))
  camera = stage.camera_for(size.x / size.y)
  camera.top_left + vec2(F32(event.x), F32(event.y)) / size * camera.size
}

// How many cells a key moves the hand.
table step_of(key: Str) -> Vec2? {
  "ArrowLeft"  => vec2(-1, 0)
  "ArrowRight" => vec2(1, 0)
  "ArrowUp"    => vec2(0, -1)
  "ArrowDown"  => vec2(0, 1)
  else         => none
}

// Its bit among the buttons that are down. A finger or a pen's tip counts as this one too.
const left_button = 1

fn is_left_down(event: PointerEvent) -> Bool {
  browser.event_of(event.handle)?.as<MouseEvent>() is some(mouse)
    and mouse.buttons & left_button != 0
}

type Input = pointer(id: Int) | keyboard

pub view Glass() {
  // The keeper has one hand, so while one input presses, any other is ignored.
  var pressing: Input? = none
  var aim: Vec2 = vec2(32, 16)

  fn is_the_hand(input: Input) -> Bool { @pressing is none or @pressing == input }

  fn press(input: Input, at: Vec2) {
    if not is_the_hand(input) { return }
    (@pressing, @aim) = (input, at)
    session.send(:press(at))
  }

  fn move(input: Input, to: Vec2) {
    if not is_the_hand(input) { return }
    @aim = to
    session.send(:move_to(to))
  }

  fn release(input: Input, is_leaving: Bool) {
    if not is_the_hand(input) { return }
    @pressing = none
    session.send(if is_leaving { :leave } else { :release })
  }

  // The browser sends no pointerup while another button is down, and may lose one or send it
  // elsewhere. So the left button is checked wherever the pointer goes, before a move can use the
  // tool.
  fn watch_left_button(canvas: HTMLCanvasElement) {
    window.on_pointermove(event => leave_if_up(event), capture: true)
    window.on_pointerup(event => leave_if_up(event))
    canvas.on_pointerleave(event => leave_if_up(event))
  }

  fn leave_if_up(event: browser.PointerEvent) {
    input = Input.pointer(event.pointer_id)
    if @pressing == input and event.buttons & left_button == 0 { release(input, true) }
  }

  // While another button is down, a press of the left one comes as a move.
  fn move_pointer(event: PointerEvent) {
    (input, at) = (Input.pointer(event.id), place_of(event))
    if @pressing is none and event.button == 0 and is_left_down(event) {
      press(input, at)
    } else {
      move(input, at)
    }
  }

  fn press_key(event: KeyEvent) {
    if event.ctrl or event.alt or event.meta { return }
    if step_of(event.key) is some(step) {
      event.prevent_default()
      move(:keyboard, (@aim + step).max(Vec2.zero()).min(vec2(grid.width, grid.depth)))
    } else if event.key == " " {
      event.prevent_default()
      if not event.repeat { press(:keyboard, @aim) }
    }
  }

  <div class="glass">
    <canvas
      role="application"
      tabindex="0"
      aria-label="An aquarium, in which each form of nitrogen glows in its own color."
      aria-describedby="keys"
      on.mount={
        session.draw_on(element)
        watch_left_button(element)
      }
      on.pointerdown={if event.button == 0 { press(:pointer(event.id), place_of(event)) }}
      on.pointermove={move_pointer(event)}
      on.pointerup={release(:pointer(event.id), event.touch)}
      on.pointercancel={release(:pointer(event.id), event.touch)}
      on.pointerleave={if @pressing is none { session.send(:leave) }}
      on.keydown={press_key(event)}
      on.keyup={if event.key == " " { release(:keyboard, false) }}
      on.blur={release(:keyboard, true)}
    ></canvas>
    <p id="keys" class="keys muted">"The arrow keys move your hand, and Space uses the tool."</p>
    if session.has_gpu == false {
      <p class="alert warning">"This browser has no WebGPU, so the tank can't be drawn."</p>
    }
  </div>
}
