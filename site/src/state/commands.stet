import widgets/shortcuts { Command }
import ./bench

pub type Action = next_finding | previous_finding | sweep | zoom_in | zoom_out | whole_route | help

pub const all: List<Command<Action>> = [
  Command { id: :next_finding, label: "Next finding", keys: "n" },
  Command { id: :previous_finding, label: "Previous finding", keys: "p" },
  Command { id: :sweep, label: "Slide along the route, or stop", keys: "s" },
  Command { id: :zoom_in, label: "Zoom in", keys: "=" },
  Command { id: :zoom_out, label: "Zoom out", keys: "-" },
  Command { id: :whole_route, label: "Show the whole route", keys: "0" },
  Command { id: :help, label: "Show this help", keys: "?" },
]

pub var shows_help = false
var listener = shortcuts.Listener()

pub fn set_help(is_shown: Bool) { @shows_help = is_shown }

pub fn press(event: KeyEvent) {
  chosen = @listener.press(event, all) else return
  match chosen {
    :next_finding => bench.step_through_findings(1)
    :previous_finding => bench.step_through_findings(-1)
    :sweep => bench.toggle_sweep()
    :zoom_in => bench.zoom(2.0)
    :zoom_out => bench.zoom(0.5)
    :whole_route => bench.show_whole_route()
    :help => set_help(true)
  }
}
