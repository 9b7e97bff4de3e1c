// The colors that the screens share. No color is the only sign of anything.
import extra/tui { Run, Style }
import ../problem { Idea, aim }

pub const heading = Style { bold: true }
pub const muted = Style { dim: true }
pub const good = Style { color: :green, bold: true }
pub const warning = Style { color: :yellow, bold: true }

pub fn of_idea(idea: Idea) -> Style {
  color: tui.Color = if idea == aim {
    :yellow
  } else if idea.is_mistake() {
    :magenta
  } else {
    :cyan
  }

  Style { color, bold: true }
}

pub fn run(text: Str, style: Style = Style {}) -> Run { Run { text, style } }

pub fn letter(idea: Idea) -> Run { run(idea.letter(), of_idea(idea)) }

// Returns the ideas' letters, each with a space after it.
pub fn letters(ideas: [Idea]) -> List<Run> { ideas.flat_map(idea => [letter(idea), run(" ")]) }
