// The page's state, and the loop that runs the world and draws it.
import browser
import gpu
import graphics
import ../draw/scene
import ../draw/stage { Lens }
import ../keeper/follower { Chapter }
import ../keeper/order { Order }
import ../keeper/pausing { Speed }
import ../keeper/reading { Reading }
import ../keeper/settings { Settings }
import ../rules/tally { Tally }
import ../world { World }

pub var has_gpu: Bool? = none
pub var speed = Speed.normal
pub var lens = Lens.nitrogen
pub var latest: Reading? = none
pub var history: List<Tally> = []
pub var story: List<Chapter> = []

var screen: HTMLCanvasElement? = none

// Orders wait here for the next frame, so that even the quickest tap is obeyed.
var orders: List<Order> = []

// The controls can't wait for that frame, so they show the settings that the world will have then.
pub var settings = Settings.opening()

pub fn draw_on(canvas: HTMLCanvasElement) { @screen = canvas }

// Pausing ends the keeper's hold on a tool, which does nothing more until it's pressed again.
pub fn set_speed(chosen: Speed) {
  @speed = chosen
  if chosen == :paused { send(:release) }
}

pub fn look_through(chosen: Lens) { @lens = chosen }

pub fn send(order: Order) {
  @settings = @settings.after(order)
  @speed = @speed.after(:ordered(order, @settings.tool))
  @orders.push(order)
}

// A browser may take its GPU away, as after a long sleep, and then have none for a while.
task find_gpu {
  loop {
    @has_gpu = await gpu.start()
    if @has_gpu == true {
      await gpu.lost()
      @has_gpu = none
    }

    await sleep(2s)
  }
}

// Figures that changed at every frame would be hard to read. This is in milliseconds.
const report_gap = 190.0

fn report_on(world: World) {
  @latest = Reading(world.tank)
  @history = world.history
  @story = world.follower?.story else []
}

// The world keeps nothing on the GPU, so it outlasts the loss of one.
task play {
  // Rule: The count goes on. There's one world for as long as the page is open.
  claim before World.established() { not World.established called }

  // The figures are there from the first frame, or they'd push the buttons down as they came.
  var world = World.established()
  report_on(world)
  var last_frame = await Window.next_frame()
  var last_report = last_frame - report_gap, reported_speed = @speed
  loop {
    now = await Window.next_frame()

    // A hidden tab gets no frames, so the gap is limited.
    seconds = F32(min(now - last_frame, 100.0) / 1000.0)
    last_frame = now
    for order in replace(edit @orders, []) {
      if world.obey(order) == :caught_fish { @speed = @speed.after(:caught_fish) }
    }

    world.advance(seconds, @speed.rate)

    // The figures catch up as the tank is paused, and not a moment later.
    if now - last_report >= report_gap or @speed != reported_speed {
      report_on(world)
      (last_report, reported_speed) = (now, @speed)
    }

    if @has_gpu == true and @screen is some(canvas) {
      graphics.resize_to_display(canvas, most_pixels: 2_500_000)
      scene.draw(canvas, world, @lens, seconds * @speed.rate)
    }
  }
}
