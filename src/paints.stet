// The colors of the clay, and of all that's drawn on it.
import colors { ColorSupport }
import extra/tui { Color, Style }
import ./styles

pub type Ground = clay | lit_clay | plaster

// What something is, for choosing its colors.
pub type Look =
  | bare(Ground)
  | impressed(Ground)
  | inked(Ground)
  | faint(Ground)
  | highlighted_ink
  | highlighted_faint
  | plaster_grain
  | tablet_edge
  | warning_mark
  | caption  // beside the clay, and not on it

pub type Paints {
  clay: Color,
  lit_clay: Color,
  plaster: Color,
  impressed: Style,
  inked: Style,
  faint: Style,
  // The color of a draft or a blank under the cursor, where it's in reverse.
  lit_faint: Color,
  warning_mark: Style,
}

const rich = Paints {
  clay: :numbered(180),
  lit_clay: :numbered(223),
  plaster: :numbered(252),
  impressed: Style { color: :numbered(52) },
  inked: Style { color: :numbered(18), bold: true },
  faint: Style { color: :numbered(235), dim: true, italic: true },
  lit_faint: :numbered(18),
  warning_mark: Style { color: :numbered(231), background: :numbered(160), bold: true },
}

// Left to itself, a 16-color terminal would show most of those as reds. Ink isn't bold here, since
// xterm brightens a bold blue until it's hard to read. The three grounds differ in hue, since some
// terminals have no bright backgrounds.
const sixteen = Paints {
  clay: :yellow,
  lit_clay: :numbered(15),
  plaster: :cyan,
  impressed: Style { color: :black },
  inked: Style { color: :blue },
  faint: Style { color: :black, dim: true, italic: true },
  lit_faint: :black,
  warning_mark: Style { color: :numbered(15), background: :red, bold: true },
}

pub fn Paints.new(support: ColorSupport) -> Paints {
  if support is :ansi16 { sixteen } else { rich }
}

pub fn Paints.style(self, look: Look) -> Style {
  match look {
    :bare(ground) => @on(ground, Style {})
    :impressed(ground) => @on(ground, @impressed)
    :inked(ground) => @on(ground, @inked)
    :faint(ground) => @on(ground, @faint)
    :highlighted_ink => @on(:lit_clay, Style { ..@inked, reverse: true })
    // A draft is still in italics under the cursor.
    :highlighted_faint =>
      @on(:lit_clay, Style { ..@faint, color: @lit_faint, dim: false, reverse: true })
    :plaster_grain => @on(:plaster, Style { color: @clay })
    :tablet_edge => Style { color: @clay }
    :warning_mark => @warning_mark
    :caption => styles.heading
  }
}

fn Paints.on(self, ground: Ground, style: Style) -> Style {
  background = match ground {
    :clay => @clay
    :lit_clay => @lit_clay
    :plaster => @plaster
  }

  Style { ..style, background }
}
