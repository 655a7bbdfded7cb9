// What lives in the tank.
import icons { Icon }
import ../keeper/reading { Reading }
import ./session

pub view Fishes(latest: Reading) {
  <section class="fishes">
    <h2>"Fish"</h2>
    <button
      class="small"
      disabled={not latest.has_room_for_fish}
      on.click={session.send(:add_fish)}
    >
      <Icon name={icons.fish}/>
      "Add a fish"
    </button>
  </section>
}
