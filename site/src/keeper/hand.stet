// The keeper's hand, and what each tool does when it's pressed, dragged or held.
import shading { Vec2, random, vec2 }
import ../rules/grid
import ../tank/tank { Tank }

// `reach` is in cells.
pub table Tool | label: Str | reach: F32 | hint: Str {
  feed         | "Feed"     | 2          | "Tap the tank for a pinch of food, or hold to keep sprinkling."
  follow       | "Follow"   | 1.5        | "Tap any speck, flake or leaf to follow one unit of its nitrogen."
  stir         | "Stir"     | 3          | "Drag through the water to flush out a still corner."
  gravel       | "Gravel"   | 1.5        | "Hold to pour gravel. Bacteria settle as deep as the oxygen goes."
  dig          | "Dig"      | 1.5        | "Hold to take gravel away."
  plant        | "Plant"    | 1.2        | "Tap to plant up to 24 cuttings. They grow on the nitrate that reaches them."
  filter       | "Filter"   | 1          | "Drag the filter to a new place. Its spout faces the farther wall."
  scrub        | "Scrub"    | 3          | "Drag over the sponge, gravel or leaves to wipe off their bacteria."
  prune        | "Prune"    | 1.2        | "Drag across a stem to cut it, or across its root to pull it up."
  net          | "Net"      | 4          | "Tap a fish to take it out, living or dead."
}

const flakes_per_pinch = 14

// A tool that's held down repeats this often, in seconds.
const repeat_time: F32 = 0.06

// `at` is none when the pointer is away. `due` is the seconds until a held tool repeats. `falling`
// has the stones that have been poured and haven't landed.
pub type Hand {
  pub readonly tool: Tool,
  pub readonly at: Vec2? = none,
  pub readonly is_pressed: Bool = false,
  pub readonly falling: List<Pebble> = [],
  due: F32 = 0,
  poured: u32 = 0,
}
  claim every method except [pick_up] { @tool == old @tool }

pub data Pebble { at: Vec2, seed: u32 }

// What came of using a tool, as far as that matters to the sitter, the ring or a pause.
pub type Outcome = fed | caught_fish | other

// No time has passed in the tank. Only the Feed tool adds nitrogen, and only Prune takes any out.
spec fn is_use_of(tool: Tool, before: Tank, after: Tank) -> Bool {
  after.continues(before)
    and after.steps == before.steps
    and identical(after.siphon, before.siphon)
    and (tool == :feed or after.ledger.fed == before.ledger.fed)
    and (tool == :prune or after.ledger.pruned == before.ledger.pruned)
}

pub fn Hand.is_sprinkling(self) -> Bool { @is_pressed and @tool == :feed }

// Holding or dragging Follow or the Net does nothing.
pub spec fn Hand.is_at_work(self) -> Bool { @is_pressed and @tool is not :follow | :net }

pub fn Hand.new(tool: Tool = :feed) -> Hand { Hand { tool } }

pub fn Hand.pick_up(edit self, tool: Tool) { (@tool, @is_pressed) = (tool, false) }

pub fn Hand.press(edit self, at: Vec2, edit tank: Tank) -> ignorable Outcome {
  claim is_use_of(old @tool, old tank, tank)
  claim if @tool == :net {
    tank.school.arrived == old tank.school.arrived
      and tank.school.members.size >= old tank.school.members.size - 1
  } else {
    identical(tank.school, old tank.school)
  }

  claim if @tool == :feed and old tank.ledger.has_room_for_flake() {
    tank.ledger.fed > old tank.ledger.fed
  }

  (@at, @is_pressed, @due) = (at, true, 0.3)
  match @tool {
    :feed => if tank.sprinkle(at.x, flakes_per_pinch, 5) { return :fed }
    :net => if tank.net_near(at, @tool.reach) { return :caught_fish }
    :gravel | :dig => for _ in 0..4 { @repeat(at, edit tank) }
    else => @sweep(at, vec2(0, 3), edit tank)
  }

  :other
}

// A quick drag arrives as one long jump, so the tool is used all along the way.
pub fn Hand.move_to(edit self, to: Vec2, edit tank: Tank) {
  claim is_use_of(old @tool, old tank, tank)
  claim identical(tank.school, old tank.school)
  claim old @is_pressed or identical(tank, old tank)

  from = replace(edit @at, to) else return
  if not @is_pressed { return }
  count = (to - from).length().ceil().to_int_clamped(1, 100)
  for k in 1..=count {
    @sweep(from.mix(to, F32(k) / F32(count)), (to - from) / F32(count), edit tank)
  }
}

pub fn Hand.release(edit self) { @is_pressed = false }

pub fn Hand.leave(edit self) { (@at, @is_pressed) = (none, false) }

// Uses the tool at a place that it has reached by this `motion`.
fn Hand.sweep(self, at: Vec2, motion: Vec2, edit tank: Tank) {
  claim is_use_of(@tool, old tank, tank) and identical(tank.school, old tank.school)

  match @tool {
    :stir => tank.stir(at, motion * 2)
    :plant => tank.plant(at.x)
    :filter => tank.move_filter(at)
    :scrub => tank.scrub_near(at, @tool.reach)
    :prune => tank.prune_near(at, @tool.reach)
    :feed | :follow | :gravel | :dig | :net => return
  }
}

fn Hand.repeat(edit self, at: Vec2, edit tank: Tank) -> ignorable Outcome {
  claim is_use_of(old @tool, old tank, tank) and identical(tank.school, old tank.school)

  match @tool {
    :feed => if tank.sprinkle(at.x, 1, 4) { return :fed }
    :dig => tank.dig_gravel(at.x)
    :gravel => {
      @poured = @poured +% 2
      scatter = vec2(random(@poured) - 0.5, random(@poured +% 1) - 0.5) * 2
      x = shading.clamp(at.x + scatter.x, 0.5, grid.width - 0.5)
      @falling.push(Pebble { at: vec2(x, at.y + scatter.y), seed: @poured })
    }
    else => ()
  }

  :other
}

// The hand works in real time, however fast the tank is running.
pub fn Hand.work(edit self, seconds: F32, edit tank: Tank) -> ignorable Outcome {
  claim is_use_of(old @tool, old tank, tank)
  claim identical(tank.school, old tank.school)
  claim result == if tank.ledger.fed > old tank.ledger.fed { :fed } else { :other }
  claim old @is_pressed
    or (tank.ledger.fed == old tank.ledger.fed and tank.ledger.pruned == old tank.ledger.pruned)

  var outcome = Outcome.other
  if @is_pressed and @at is some(at) {
    @due -= seconds
    while @due <= 0 {
      if @repeat(at, edit tank) == :fed { outcome = :fed }
      @due += repeat_time
    }
  }

  for edit pebble in @falling { pebble.at.y += 26 * seconds }
  while @falling.find_where(pebble => pebble.has_landed(tank)) is some(landed) {
    tank.pour_gravel(@falling.remove(landed).at.x)
  }

  outcome
}

fn Pebble.has_landed(self, tank: Tank) -> Bool { @at.y >= tank.layout.gravel.floor_at(@at.x) }
