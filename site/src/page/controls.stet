// The tools under the tank, and the buttons beside it.
import icons { Icon }
import widgets/dialog
import ../draw/stage { Lens }
import ../keeper/hand { Tool }
import ../keeper/pausing { Speed }
import ./session

table icon_of(tool: Tool) -> icons.Drawing {
  :feed   => icons.sparkles
  :follow => icons.locate_fixed
  :stir   => icons.waves
  :gravel => icons.mountain
  :dig    => icons.shovel
  :plant  => icons.sprout
  :filter => icons.fan
  :scrub  => icons.brush_cleaning
  :prune  => icons.scissors
  :net    => icons.fish_off
}

table speed_icon(speed: Speed) -> icons.Drawing {
  :paused => icons.pause
  :normal => icons.play
  :fast   => icons.fast_forward
}

pub fn key_of(tool: Tool) -> Text { "{(Int(tool) + 1) % 10}" }

pub view Tools() {
  <div class="tools" role="group" aria-label="Tools">
    for tool in Tool.all {
      <button
        class="ghost"
        aria-pressed={session.settings.tool == tool}
        data-tip={tool.label}
        data-tip-keys={key_of(tool)}
        data-tip-side="top"
        on.click={session.send(:pick_up(tool))}
      >
        <Icon name={icon_of(tool)}/>
        {tool.label}
      </button>
    }
  </div>
  <p class="hint muted">{session.settings.tool.hint}</p>
}

pub view Lenses() {
  <div class="segmented" role="group" aria-label="What to show">
    for lens in Lens.all {
      <button
        class="small"
        aria-pressed={session.lens == lens}
        on.click={session.look_through(lens)}
      >
        {lens.label}
      </button>
    }
  </div>
}

pub view Speeds() {
  <div class="segmented" role="group" aria-label="Speed">
    for speed in Speed.all {
      <button
        class="small"
        aria-label={speed.label}
        data-tip={speed.label}
        aria-pressed={session.speed == speed}
        on.click={session.set_speed(speed)}
      >
        <Icon name={speed_icon(speed)}/>
      </button>
    }
  </div>
}

fn start_empty() {
  detail = "You'll have a new filter, but no fish, gravel, plants or bacteria."
  if await dialog.confirm(
    "Start again with an empty tank?",
    detail: detail,
    accept: "Start again",
  ) {
    session.send(:start_empty)
  }
}

const sitter_tip = "Feeds, prunes, changes the water and nets dead fish for you"

pub view Chores() {
  <section aria-label="Chores">
    <div class="chores">
      <button class="small" on.click={session.send(:scrub_everything)}>"Scrub everything"</button>
      <button class="small" on.click={session.send(:swap_sponge)}>"New sponge"</button>
      <div class="three">
        <button class="small" on.click={session.send(:overfeed)}>"Overfeed"</button>
        <button class="small" on.click={session.send(:change_water)}>"Change water"</button>
        <button class="small" on.click={await start_empty()}>"Empty tank"</button>
      </div>
      <label>
        <input
          type="checkbox"
          role="switch"
          checked={session.settings.is_pump_on}
          on.change={session.send(:run_pump(checked))}
        />
        "Pump"
      </label>
      // The pointer rests on the label, but the focus goes to the switch.
      <label data-tip={sitter_tip} data-tip-side="top">
        <input
          type="checkbox"
          role="switch"
          data-tip={sitter_tip}
          data-tip-side="top"
          checked={session.settings.has_sitter}
          on.change={session.send(:hire_sitter(checked))}
        />
        "Tank sitter"
      </label>
    </div>
  </section>
}
