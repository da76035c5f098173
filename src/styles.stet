// The styles of the text. The screen paints its own background, so they suit any terminal's theme.
import extra/tui { Style }
import ./picture { terminal_color }
import ./scenes

pub const page = Style { color: :rgb(236, 228, 210), background: terminal_color(scenes.backdrop) }
pub const heading = Style { ..page, color: :rgb(244, 184, 72), bold: true }
pub const quiet = Style { ..page, color: :rgb(150, 144, 134) }
pub const alert = Style { ..page, color: :rgb(255, 120, 90), bold: true }
