// The tool in hand and the two switches, and what each order does to them.
import ./hand { Tool }
import ./order { Order }

pub data Settings { tool: Tool, is_pump_on: Bool, has_sitter: Bool }

pub fn Settings.opening() -> Settings {
  Settings { tool: :feed, is_pump_on: true, has_sitter: true }
}

pub fn Settings.after(self, order: Order) -> Settings {
  match order {
    :pick_up(tool) => Settings { ..self, tool }
    :run_pump(is_pump_on) => Settings { ..self, is_pump_on }
    :hire_sitter(has_sitter) => Settings { ..self, has_sitter }
    // An empty tank's filter is running, and its first meal is left to the keeper.
    :start_empty => Settings { ..self, is_pump_on: true, has_sitter: false }
    else => self
  }
}
