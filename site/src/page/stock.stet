// What lives in the tank: the bacteria, and the fish that depend on them.
import icons { Icon }
import ../keeper/reading { Reading, enough_bacteria }
import ../rules/patch { Kind }
import ./session

pub view Bacteria(latest: Reading) {
  <section>
    <h2>"Bacteria " <span>"Have / need"</span></h2>
    <dl class="bacteria">
      <Colony kind={:ammonia_eaters} label="Ammonia eaters" count={latest.ammonia_eaters}/>
      <Colony kind={:nitrite_eaters} label="Nitrite eaters" count={latest.nitrite_eaters}/>
    </dl>
  </section>
}

// The bar is full once there are enough.
view Colony(kind: Kind, label: Str, count: Int) {
  <div class="kind-{kind.name}" style.--share="{min(count * 100 / enough_bacteria, 100)}%">
    <dt>{label}</dt>
    <dd>{count.with_commas()}<span class="muted">" / {enough_bacteria.with_commas()}"</span></dd>
  </div>
}

pub view Fishes(latest: Reading) {
  <section class="fishes">
    <h2>"Fish"</h2>
    <button
      class="small"
      disabled={not latest.has_room_for_fish}
      on.click={session.send(:add_fish)}
    >
      <Icon name={icons.fish}/>
      "Add a fish"
    </button>
    <dl>
      <div><dt>"Living"</dt><dd>{latest.living}</dd></div>
      <div class.worrying={latest.weak > 0}><dt>"Weak"</dt><dd>{latest.weak}</dd></div>
      <div class.worrying={latest.hungry > 0}><dt>"Hungry"</dt><dd>{latest.hungry}</dd></div>
      <div class.worrying={latest.died > 0}><dt>"Died"</dt><dd>{latest.died}</dd></div>
    </dl>
  </section>
}
