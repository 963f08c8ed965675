// Finds things on a screen that the game has drawn.
import unicode
import extra/tui { Frame }
import ./script { Sign }
import ./view
import ./window

pub fn text_of(chars: [Char]) -> Text { chars.map(c => "{c}").join("") }

// Returns the sign whose top left corner is here.
pub fn sign_at(rows: [List<Char>], column: Int, row: Int) -> Sign {
  top = text_of(rows[row][column..column + 3])
  bottom = text_of(rows[row + 1][column..column + 3])
  Sign.all.first_where(sign => sign.top == top and sign.bottom == bottom)
    else panic("{top} over {bottom} isn't a sign")
}

// Returns the mark on each tab, or a space.
pub fn tab_marks(screen: Str) -> List<Text> {
  tabs = screen.lines()[0].words().list().last_items(11)
  tabs.map(tab => "{tab.trim_chars(ascii_set("0123456789")).pad_end(1)}")
}

const side_left = window.min_columns - view.side_width

// Returns the text under "This group" on a screen of 80 columns, unwrapped.
pub fn side(screen: Str) -> Text {
  rows = screen.lines()[2..20].map(row => "{row[unicode.truncate(row, side_left, "").size..]}")
  text = rows.join(" ").words().list().join(" ")
  text.cut_text("This group").1 else ""
}

// Returns the words under the groups in the tray, in a window of 80 by 24.
pub fn tray_words(screen: Str) -> Text { screen.lines()[22].words().list().join(" ") }

// Returns the words under the group that the tray highlights.
pub fn highlighted(frame: Frame) -> List<Text> {
  frame.runs()[22].filter(run => run.style.reverse).map(run => "{run.text.trim()}")
}
