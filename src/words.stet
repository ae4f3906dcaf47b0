// What the words around the picture have in common: their styles, and how they fit on a line.
import extra/term_ui as ui
import extra/tui { Color, Run, Style }
import ./motion { meter }

// The full top and bottom lines need this many columns.
pub const full_line_width = 76

pub fn meters(length: Int) -> Text { "{length / meter} m" }

pub fn plain(text: Str) -> Run { Run { text } }

pub fn bold(text: Str, color: Color = :usual) -> Run {
  Run { text, style: Style { color, bold: true } }
}

pub fn width_of(runs: [Run]) -> Int { runs.sum(run => run.text.char_count()) }

// Shows as many whole runs as fit, so that no word or figure is cut in two. `runs_for` is told
// how many columns there are.
pub fn line(runs_for: fn(Size) -> List<Run>) {
  ui.with_size(height: :fixed(1), (columns, _) => {
    var runs = runs_for(columns)
    while width_of(runs) > columns { _ = runs.pop() }
    ui.styled_text(runs, wraps: false)
  })
}
