// These tests run the real main on terminals with more and fewer colors, and read the colors that
// it sends. In box 1, the word for oil is in lines 2 and 3 of the first tablet.
import colors
import tasks
import extra/tui { Color, Style }
import server/scenarios { start_command }
import ./harness { Press, ctrl_g, down, right, shift_tab }
import ./main

// xterm's usual palette. The second eight are the bright colors.
const xterm: List<(u8, u8, u8)> = [
  (0, 0, 0),
  (205, 0, 0),
  (0, 205, 0),
  (205, 205, 0),
  (0, 0, 238),
  (205, 0, 205),
  (0, 205, 205),
  (229, 229, 229),
  (127, 127, 127),
  (255, 0, 0),
  (0, 255, 0),
  (255, 255, 0),
  (92, 92, 255),
  (255, 0, 255),
  (0, 255, 255),
  (255, 255, 255),
]

fn number_of(color: Color) -> Int {
  if color is :numbered(number) { return number }
  [Color.black, :red, :green, :yellow, :blue, :magenta, :cyan, :white].find(color)
    else panic("that color isn't one of the sixteen")
}

fn luminance(number: Int) -> F64 {
  (red, green, blue) = xterm[number]
  light = [red, green, blue].map(channel => colors.srgb_to_linear(F64(channel) / 255.0))
  0.2126 * light[0] + 0.7152 * light[1] + 0.0722 * light[2]
}

// This is WCAG's ratio. Some terminals brighten a bold color, so it has to hold either way.
fn is_legible(style: Style) -> Bool {
  (color, ground) = (number_of(style.color), luminance(number_of(style.background)))
  [color, if style.bold and color < 8 { color + 8 } else { color }].all(number => {
    text = luminance(number)
    (max(text, ground) + 0.05) / (min(text, ground) + 0.05) >= 4.5
  })
}

data Cell { char: Char, style: Style }

// Returns the rows of the screen after each burst of keys.
fn screens(settings: [Str], bursts: [Text], arguments: Str = "--box 1") -> List<List<List<Cell>>> {
  var seen = List<List<List<Cell>>>()
  scenarios.run(main.main, autostart: false, settings: settings, () => {
    app = start_command(arguments, has_terminal: true)
    for typed in bursts {
      app.type_text(typed)
      _ = tasks.sleep(200ms)
      var pane = tui.Pane.new(80, 24, 0)
      _ = pane.push(app.terminal_output().bytes)
      seen.push(pane.frame(0).runs().map(row => {
        row.flat_map(run => run.text.char_list().map(char => Cell { char, style: run.style }))
      }))
    }
  })

  seen
}

// True for a part of a sign, a guess in ink or a mark. Only drafts and blanks are dim.
fn Cell.is_to_be_read(self) -> Bool {
  @style.background is not :usual and not @style.dim and @char is not ' ' | '░'
}

// Two guesses for oil, and then a draft, the tray, a pressed group and Ctrl-G.
const tour: List<Text> = [
  "\r" + down + right + "oil" + down + right + "honey\r",
  "\t\t",
  shift_tab.repeat(3) + "\r",
  "oil\r",
  ctrl_g,
]

// The styles of what the tour shows on tablets 1 and 3.
data Sample { sign: Style, lit: Style, other_lit: Style, ink: Style, draft: Style, warning: Style }

fn style_at(row: [Cell], char: Char) -> Style {
  (row.first_where(cell => cell.char == char) else panic("that row has no {char}")).style
}

fn sample(seen: [List<List<Cell>>]) -> Sample {
  (first, third) = (seen[0], seen[1])
  expect style_at(first[8], '!') == style_at(first[11], '!')
  Sample {
    sign: style_at(first[6], '●'),
    lit: style_at(first[6], '┼'),
    other_lit: style_at(first[9], '┼'),
    ink: style_at(first[8], 'o'),
    draft: style_at(third[8], 'h'),
    warning: style_at(first[8], '!'),
  }
}

test "with 16 colors, signs and ink are legible, and the lit group, drafts and warnings stand out"
    with scenarios {
  seen = screens(
    [each("TERM=xterm", "TERM=screen", "TERM=tmux", "TERM=linux", "TERM=rxvt-unicode")],
    tour,
  )
  for rows in seen {
    cells = rows.flatten().filter(cell => cell.is_to_be_read())
    expect not cells.is_empty() and cells.all(cell => is_legible(cell.style))
  }

  Sample { sign, lit, other_lit, ink, draft, warning } = sample(seen)
  expect lit == other_lit and lit.background != sign.background
  expect ink.color != draft.color and warning.background != sign.background
}

test "with 16 colors, a draft under the cursor is in reverse, and the plaster is yellow on cyan"
    with scenarios {
  seen = screens(["TERM=xterm"], ["\rto\t", shift_tab.repeat(2)])
  expect style_at(seen[0][5], 't')
    == Style { color: :black, background: :numbered(15), italic: true, reverse: true }
  expect style_at(seen[1][3], '░') == Style { color: :yellow, background: :cyan }
}

test "with more colors or with none, the styles are those of earlier releases" with scenarios {
  (setting, has_color) =
    each(("TERM=xterm-256color", true), ("COLORTERM=truecolor", true), ("NO_COLOR=1", false))
  Sample { sign, lit, other_lit, ink, draft, warning } = sample(screens([setting], tour))
  expect [sign, lit, other_lit, ink, draft, warning]
    == [
      (52, 180, Style {}),
      (52, 223, Style {}),
      (52, 223, Style {}),
      (18, 180, Style { bold: true }),
      (235, 180, Style { dim: true, italic: true }),
      (231, 160, Style { bold: true }),
    ].map(((color, ground, style)) => {
      if has_color {
        Style { ..style, color: :numbered(u8(color)), background: :numbered(u8(ground)) }
      } else {
        style
      }
    })
}

// The rich screen says which cells are meant to look different, whatever is drawn in them.
test "after any keys, 16 colors keep everything legible, and keep apart what 256 do" (
  presses: List<Press>,
  is_unspaced: Bool,
  starts_at_end: Bool,
) with scenarios {
  opening = tour[0] + if starts_at_end { shift_tab } else { "" }
  bursts = [opening] + presses.first_items(10).map(press => "{press.keys}")
  arguments = if is_unspaced { "--box 1 --unspaced" } else { "--box 1" }
  rich = screens(["TERM=xterm-256color"], bursts, arguments).flatten().flatten()
  poor = screens(["TERM=xterm"], bursts, arguments).flatten().flatten()
  expect poor.map(cell => cell.char) == rich.map(cell => cell.char)

  var looks = List<(Style, Style)>()
  for index, cell in rich {
    if cell.is_to_be_read() { expect is_legible(poor[index].style) }
    if cell.style.background is not :usual { looks.push_unique((cell.style, poor[index].style)) }
  }

  for (meant, shown) in looks {
    for (other_meant, other_shown) in looks {
      expect (meant == other_meant) == (shown == other_shown)
      expect (meant.background == other_meant.background)
        == (shown.background == other_shown.background)
    }
  }
}
