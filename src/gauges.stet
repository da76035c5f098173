// One-line gauges of the ladle and the dosa.
import shading { Rgb, srgb }
import extra/term_ui as ui
import extra/tui { Style }
import ./ladle { Pressure }
import ./measure { Measures }
import ./orders { Crispness, Width }
import ./picture { terminal_color }
import ./scenes
import ./styles

pub const title_columns = 9
const bar_columns = 15
const cream = srgb(0xece4d2)

pub fn pressure(chosen: Pressure) {
  gauge("Pressure", 100 * (Int(chosen) + 1) / Pressure.all.size, cream, chosen.name)
}

pub fn drag(percent: Size) { gauge("Drag", percent, scenes.drag_color(percent), "") }

pub fn size(dosa: Measures, ordered: Width) {
  reading = "{dosa.diameter}/{ordered.centimeters} cm"
  gauge_to_goal("Size", dosa.diameter, ordered.centimeters, cream, reading)
}

pub fn browning(dosa: Measures, ordered: Crispness) {
  color = scenes.browning_color(F32(dosa.shade))
  gauge_to_goal("Browning", dosa.shade, ordered.shade, color, "{dosa.shade}/{ordered.shade}")
}

// The goal is always at the same place on the bar, with some room to overshoot it.
const goal_percent = 80

fn gauge_to_goal(title: Str, value: Size, goal: Size, color: Rgb, reading: Str) {
  ui.column(() => {
    gauge(title, goal_percent * value / goal, color, reading)
    ui.label(
      " ".repeat(title_columns + filled_columns(goal_percent) - 1) + "▲",
      style: styles.quiet,
    )
  })
}

fn filled_columns(percent: Size) -> Size { min(percent, 100) * bar_columns / 100 }

fn gauge(title: Str, percent: Size, color: Rgb, reading: Str) {
  filled = filled_columns(percent)
  ui.row(() => {
    ui.label(title, width: :fixed(title_columns))
    ui.label("█".repeat(filled), style: Style { ..styles.page, color: terminal_color(color) })
    ui.label("·".repeat(bar_columns - filled), style: styles.quiet)
    ui.label(" {reading}")
  })
}
