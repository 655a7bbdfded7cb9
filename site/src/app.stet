// The page's layout. page/session.stet runs the world, and the other files there show its parts.
import widgets/dialog
import widgets/shortcuts
import widgets/tooltips
import ./keeper/hand { Tool }
import ./page/chart { Chart }
import ./page/controls { Chores, Lenses, Speeds, Tools }
import ./page/count { Advice, Count }
import ./page/glass { Glass }
import ./page/scale { OxygenScale }
import ./page/session
import ./page/stock { Bacteria, Fishes }
import ./page/story { Story }

// Rule: The count goes on. It's restarted only once the keeper has agreed to that.
claim before session.send(order) { order != :start_empty or dialog.confirm returned true }

fn tool_keys() -> List<shortcuts.Command<Tool>> {
  Tool.all.map(tool => shortcuts.Command {
    id: tool,
    label: tool.label,
    keys: controls.key_of(tool),
  })
}

view Page() {
  var keys = shortcuts.Listener()

  <div
    class="room dark"
    on.keydown={if @keys.press(event, tool_keys()) is some(tool) { session.send(:pick_up(tool)) }}
  >
    <header>
      <hgroup>
        <h1>"A Pinch of Fish Food"</h1>
        <p class="legend muted">{session.lens.legend}</p>
      </hgroup>
      if session.lens == :oxygen { <OxygenScale/> }
      <Lenses/>
      <Speeds/>
    </header>
    <main>
      <Glass/>
      <Tools/>
    </main>
    <aside>
      if session.latest is some(latest) {
        <Count latest={latest}/>
        <Chart history={session.history}/>
        <Bacteria latest={latest}/>
        <Fishes latest={latest}/>
        <Advice latest={latest}/>
      }
      <Chores/>
      <Story chapters={session.story}/>
    </aside>
    <dialog.ConfirmDialog/>
    <tooltips.Tooltips/>
  </div>
}
