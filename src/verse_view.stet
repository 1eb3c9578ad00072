// Draws lines of verse. They wrap and are never cut short, so all that was written can be read.
import extra/term_ui as ui
import extra/tui { Run, Style }
import ./ghazal { JudgedLine }
import ./index { Index, Place }
import ./styles

// Draws the couplet that this line is in.
pub fn couplet(index: Index, place: Place) {
  first = place.line - place.line % 2
  for at in first..=first + 1 { line(index.line(Place { ..place, line: at })) }
}

// A mark goes in the margin and its reason below, so that the line itself is left alone.
pub fn line(shown: JudgedLine) {
  (before, word, after) = shown.parts()
  (mark, reason, style): (Str, Str, Style) = match shown.role {
    :flagged(fault) => ("!", fault.message, styles.flag)
    :accepted(_) => ("~", "accepted by the editor", styles.accepted)
    :free | :rhymes(_) => ("", "", Style {})
  }

  // What follows an accepted word may not be the refrain.
  after_style = if shown.role is :rhymes(_) { styles.refrain } else { Style {} }
  ui.row(() => {
    ui.label(mark, style: style, width: :fixed(2))
    ui.column(width: :fill, () => {
      ui.styled_text([
        Run { text: unbroken(before) },
        Run { text: word, style: styles.word },
        Run { text: unbroken(after), style: after_style },
      ])
      if not reason.is_empty() { ui.text("└ {reason}", style: style) }
    })
  })
}

// The widgets draw other control characters as ?, but would start a new row at these.
fn unbroken(text: Str) -> Text {
  text.replace("\r", "?").replace("\x0b", "?").replace("\x0c", "?").replace("\u{85}", "?")
}
