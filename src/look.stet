// The styles that mean the same on every part of the screen.
import extra/tui { Style }
import ./pair { Side }

pub const muted = Style { dim: true }
pub const good = Style { color: :green }
pub const caution = Style { color: :yellow }
pub const alarm = Style { color: :red, bold: true }

pub table cable(side: Side) -> Style {
  :a => Style { color: :cyan, bold: true }
  :b => Style { color: :magenta, bold: true }
}
