// The page: it passes input to the world, moves it on, and draws it on each frame.
import browser
import gpu
import graphics
import shading { Vec2, vec2 }
import ./draw/scene { Timing }
import ./draw/stage
import ./world { World }

var screen: HTMLCanvasElement? = none
var has_gpu: Bool? = none
var pressed: Vec2? = none

fn place_of(event: PointerEvent) -> Vec2 {
  size = vec2(F32(max(event.width, 1.0)), F32(max(event.height, 1.0)))
  camera = stage.camera_for(size.x / size.y)
  camera.top_left + vec2(F32(event.x), F32(event.y)) / size * camera.size
}

// A browser may take its GPU away, as after a long sleep, and then have none for a while.
task find_gpu {
  loop {
    @has_gpu = await gpu.start()
    if @has_gpu == true {
      await gpu.lost()
      @has_gpu = none
    }

    await sleep(2s)
  }
}

// The world keeps nothing on the GPU, so it outlasts the loss of one.
task play {
  var world = World.established(), last_frame = await Window.next_frame()
  loop {
    now = await Window.next_frame()

    // A hidden tab gets no frames, so the gap is limited.
    elapsed = F32(min(now - last_frame, 100.0) / 1000.0)
    last_frame = now
    if @pressed.take() is some(at) { world.press(at) }
    world.advance(elapsed)
    if @has_gpu == true and @screen is some(canvas) {
      graphics.resize_to_display(canvas, most_pixels: 2_500_000)
      scene.draw(canvas, world.tank, Timing { lag: world.lag(), elapsed })
    }
  }
}

view Page() {
  <main>
    <canvas
      role="img"
      aria-label="An aquarium, in which each form of nitrogen glows in its own color."
      on.mount={@screen = element}
      on.pointerdown={@pressed = place_of(event)}
    ></canvas>
    if @has_gpu == false { <p>"This page needs WebGPU."</p> }
  </main>
}
