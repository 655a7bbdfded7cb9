// The canvas, which turns the browser's events into signals. hold.stet says what each one does.
import browser
import shading { Vec2, vec2 }
import ../draw/stage
import ../rules/grid
import ./hold { Hold, Input, Signal }
import ./session

fn place_of(event: PointerEvent) -> Vec2 {
  size = vec2(F32(max(event.width, 1.0)), F32(max(event.height, 1.0)))
  camera = stage.camera_for(size.x / size.y)
  camera.top_left + vec2(F32(event.x), F32(event.y)) / size * camera.size
}

// How many cells a key moves the hand.
table step_of(key: Str) -> Vec2? {
  "ArrowLeft"  => vec2(-1, 0)
  "ArrowRight" => vec2(1, 0)
  "ArrowUp"    => vec2(0, -1)
  "ArrowDown"  => vec2(0, 1)
  else         => none
}

// Its bit among the buttons that are down. A finger or a pen's tip counts as this one too.
const left_button = 1

fn is_left_down(event: browser.Event?) -> Bool {
  event?.as<MouseEvent>() is some(mouse) and mouse.buttons & left_button != 0
}

pub view Glass() {
  var hold = Hold()

  fn hear(input: Input, signal: Signal) {
    if @hold.hear(input, signal) is some(order) { session.send(order) }
  }

  fn press_pointer(event: PointerEvent) {
    if event.button == 0 { hear(:pointer(event.id), :pressed(place_of(event))) }
  }

  // While another button is down, a press of the left one comes as a move.
  fn move_pointer(event: PointerEvent) {
    if @hold.is_free() and event.button == 0 and is_left_down(browser.event_of(event.handle)) {
      press_pointer(event)
    } else {
      hear(:pointer(event.id), :moved(place_of(event)))
    }
  }

  fn lift_pointer(event: PointerEvent) {
    hear(:pointer(event.id), if event.touch { :withdrawn } else { :let_go })
  }

  fn lose_pointer(event: PointerEvent) {
    hear(:pointer(event.id), :strayed)
    check_button(event.id, browser.event_of(event.handle))
  }

  // The browser sends no pointerup while another button is down, and may lose one or send it
  // elsewhere. So the left button is checked wherever the pointer goes, before a move can use the
  // tool.
  fn check_button(id: Int, event: browser.Event?) {
    if not is_left_down(event) { hear(:pointer(id), :found_up) }
  }

  fn press_key(event: KeyEvent) {
    if event.ctrl or event.alt or event.meta { return }
    if step_of(event.key) is some(step) {
      event.prevent_default()
      to = (@hold.aim + step).max(Vec2.zero()).min(vec2(grid.width, grid.depth))
      hear(:keyboard, :moved(to))
    } else if event.key == " " {
      event.prevent_default()
      if not event.repeat { hear(:keyboard, :pressed(@hold.aim)) }
    }
  }

  <div class="glass">
    <canvas
      role="application"
      tabindex="0"
      aria-label="An aquarium, in which each form of nitrogen glows in its own color."
      aria-describedby="keys"
      on.mount={
        session.draw_on(element)

        // No attribute can listen to the window.
        window.on_pointermove(event => check_button(event.pointer_id, event), capture: true)
        window.on_pointerup(event => check_button(event.pointer_id, event))
      }
      on.pointerdown={press_pointer(event)}
      on.pointermove={move_pointer(event)}
      on.pointerup={lift_pointer(event)}
      on.pointercancel={lift_pointer(event)}
      on.pointerleave={lose_pointer(event)}
      on.keydown={press_key(event)}
      on.keyup={if event.key == " " { hear(:keyboard, :let_go) }}
      on.blur={hear(:keyboard, :withdrawn)}
    ></canvas>
    <p id="keys" class="keys muted">"The arrow keys move your hand, and Space uses the tool."</p>
    if session.has_gpu == false {
      <p class="alert warning">"This browser has no WebGPU, so the tank can't be drawn."</p>
    }
  </div>
}
