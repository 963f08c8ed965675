// A sketch says what goes where, and is painted once it's done. So the code that draws needs no
// colors.
import extra/term_ui as ui
import ./paints { Look, Paints }

data Stroke { left: Int, top: Int, text: Text, look: Look }

pub type Sketch {
  pub readonly columns: Size,
  pub readonly rows: Size,
  // The column and row of the terminal's cursor, if it shows.
  pub caret: (Int, Int)? = none,
  strokes: List<Stroke> = [],
}

// This covers whatever was put there before.
pub fn Sketch.put(edit self, left: Int, top: Int, take text: Text, look: Look) {
  @strokes.push(Stroke { left, top, text, look })
}

// Fills the room that's left with what `draw` sketches.
pub fn canvas(paints: Paints, draw: fn(edit Sketch)) {
  ui.canvas((edit frame) => {
    var sketch = Sketch { columns: frame.columns, rows: frame.rows }
    draw(edit sketch)
    for stroke in sketch.strokes {
      frame.put(stroke.left, stroke.top, stroke.text, paints.style(stroke.look))
    }

    frame.cursor = sketch.caret
  })
}
