// The styles of text that the screens share.
import extra/tui { Style }

// Each of these can be told from the others without its color.
pub const word = Style { color: :yellow, bold: true }
pub const refrain = Style { color: :cyan, italic: true }
pub const flag = Style { color: :red }
pub const accepted = Style { color: :green }
pub const bold = Style { bold: true }
pub const dim = Style { dim: true }
