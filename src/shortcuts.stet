// The key help at the foot of the screen. `ui.key_help` would wrap between a key and its label.
import extra/term_ui as ui
import extra/tui { Key, Keystroke, Run }
import ./styles { dim }

// Collects the keys that one pass of the view listens for, each with its label.
pub type Shortcuts { pairs: List<List<Run>> = [] }

const gap = "  "

pub fn Shortcuts.new() -> Shortcuts { Shortcuts {} }

// This is `ui.is_pressed`, for a key that the help lists.
pub fn Shortcuts.is_pressed(edit self, key: Key, label: Str) -> Bool {
  @pairs.push([Run { text: "{Keystroke { key }} " }, Run { text: label, style: dim }])
  ui.is_pressed(key)
}

// Only a pair that's wider than the screen wraps.
pub fn Shortcuts.show(self) {
  ui.with_size(height: :fit, (columns, _) => {
    var rows = List<List<Run>>()
    for pair in @pairs {
      if edit rows.last() is some(row)
          and tui.row_width(row) + gap.size + tui.row_width(pair) <= columns {
        row.push(Run { text: gap })
        row.extend(pair)
      } else {
        rows.push(pair)
      }
    }

    for row in take rows { ui.styled_text(row) }
  })
}
