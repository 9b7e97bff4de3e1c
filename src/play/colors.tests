// All text can be read, whatever colors the terminal has.
import colors { ColorSupport }
import extra/tui
import ../player { at_menu, down, play_at_random }

// Returns the frame's text in the styles that a terminal with these colors is sent.
fn as_shown(frame: tui.Frame, palette: ColorSupport) -> List<tui.Run> {
  var display = tui.Display.new(tui.Modes { palette }), terminal = tui.Pane.new(80, 24, 0)
  _ = terminal.push(display.draw(frame))
  terminal.frame(0).runs().flat_map(row => row.filter(run => not run.text.is_blank()))
}

test "names, lines, free panels and marked work can be seen with 16 colors, 256 or none" {
  game = at_menu(42).after("\r\rsmi\r{down}i\ri")
  runs = as_shown(game.frame, each(:ansi16, :ansi256, :no_color))

  marked: [Str] = ["X Flip the ones", "3 - 9 won't go", "9 - 3 = 6", "10 + 6 = 16"]
  for text in marked + ["4 are left", "(Taro)", "(Aoi) to erase", "│", "·"] {
    found = runs.filter(run => run.text.contains(text)).map(run => run.style)
    expect not found.is_empty()
    expect found.all(style => style.background is :usual or style.color != style.background)
    expect found.all(style => style.strike == marked.has(text))
  }
}

// A bright color counts as the ordinary one, since terminals show the two much alike, or the same.
fn hue(color: tui.Color, usual: tui.Color) -> tui.Color {
  hues: [tui.Color; 8] = [:black, :red, :green, :yellow, :blue, :magenta, :cyan, :white]
  match color {
    :usual => usual
    :numbered(number) if number < 16 => hues[number % 8]
    else => color
  }
}

test "no text on any screen has its background's hue, on a dark terminal or a light one" (
  class_number: u32,
) {
  set_time_limit(5m)  // Every screen is played on two terminals.

  var unreadable = Set<Text>()
  play_at_random(class_number, (_, _, game) => {
    for run in as_shown(game.frame, :ansi16) + as_shown(game.frame, :ansi256) {
      if hue(run.style.color, :white) == hue(run.style.background, :black)
          or hue(run.style.color, :black) == hue(run.style.background, :white) {
        _ = unreadable.add("{run.style.color} on {run.style.background}")
      }
    }
  })

  expect unreadable.keys() == []
}
