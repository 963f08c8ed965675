// The styles for text that isn't on clay.
import extra/tui { Style }

pub const heading = Style { color: :yellow, bold: true }
pub const alarm = Style { color: :red, bold: true }
pub const muted = Style { dim: true }
