// The canvas, which turns the pointer into orders for the hand.
import browser
import shading { Vec2, vec2 }
import ../draw/stage
import ./session

fn place_of(event: PointerEvent) -> Vec2 {
  size = vec2(F32(max(event.width, 1.0)), F32(max(event.height, 1.0)))
  camera = stage.camera_for(size.x / size.y)
  camera.top_left + vec2(F32(event.x), F32(event.y)) / size * camera.size
}

pub view Glass() {
  // The keeper has one hand, so a second finger is ignored.
  var pressing: Int? = none

  fn is_the_hand(event: PointerEvent) -> Bool { @pressing is none or @pressing == event.id }

  fn press(event: PointerEvent) {
    if event.button != 0 or not is_the_hand(event) { return }
    @pressing = event.id
    session.send(:press(place_of(event)))
  }

  fn release(event: PointerEvent) {
    if not is_the_hand(event) { return }
    @pressing = none
    session.send(if event.touch { :leave } else { :release })
  }

  <div class="glass">
    <canvas
      role="img"
      aria-label="An aquarium, in which each form of nitrogen glows in its own color."
      on.mount={session.draw_on(element)}
      on.pointerdown={press(event)}
      on.pointermove={if is_the_hand(event) { session.send(:move_to(place_of(event))) }}
      on.pointerup={release(event)}
      on.pointercancel={release(event)}
      on.pointerleave={if @pressing is none { session.send(:leave) }}
    ></canvas>
    if session.has_gpu == false {
      <p class="alert warning">"This browser has no WebGPU, so the tank can't be drawn."</p>
    }
  </div>
}
