// The screen: a row of tabs, one tablet with its note beside it, and a line of help.
import extra/term_ui as ui
import extra/tui { Run, Style }
import ./box { TabletBox }
import ./clay
import ./conflicts { Conflict }
import ./desk { Desk, Storage }
import ./keys
import ./line_layout { Slot }
import ./pages
import ./paints { Paints }
import ./reading { Reading }
import ./sense { Sense }
import ./sketching
import ./styles { alarm, heading, muted }
import ./tray { Tray }
import ./window { min_columns, min_rows }

const max_columns = 104
pub const side_width = 25
const min_tray_chip_width = 9

pub fn show(edit state: Desk, paints: Paints) {
  // **Drawing never consults the answer,** even through a copy of the game.
  claim never uses TabletBox.judge except [take_keys]

  if ui.is_pressed(:char('q'), mods: :ctrl) {
    state.ask_before_quitting()
    if not state.is_asked_to_quit { ui.quit() }
  }

  unsaved = save_warning(state.storage)
  ui.with_size((columns, rows) => {
    if columns < min_columns or rows < min_rows {
      ui.text("The tablets need a window of {min_columns} by {min_rows}. Ctrl-Q quits.")
      if unsaved is some(warning) { ui.label(warning, style: alarm) }
    } else {
      take_keys(edit state)
      margin = max(columns - max_columns, 0) / 2
      ui.column(height: :fill, padding: (margin, 0), () => {
        match state.page {
          :tablets => workbench(state, paints, unsaved)
          :letter => page(unsaved, () => pages.letter(state.game.is_unspaced))
          :signs(turns) => page(unsaved, () => pages.sign_list(state.game, paints, turns))
          :ending(key) => page(unsaved, () => pages.ending(state.game, key))
        }
      })
    }
  })

  if state.is_asked_to_quit { quit_dialog(edit state) }
}

// Every screen shows this, wherever it has room.
fn save_warning(storage: Storage) -> Text? {
  if storage is :failing(reason) { "Not saved: {reason}" } else { none }
}

fn take_keys(edit state: Desk) {
  ui.intercept_keys(event => not state.is_asked_to_quit and keys.handle(edit state, event))
}

fn quit_dialog(edit state: Desk) {
  (question, reason) = if state.storage is :memory {
    ("Quit, and lose your guesses?", "A game is only kept if you start it with the name of a file.")
  } else {
    ("Quit, and lose what you're typing?", "The ink under it will stay as it was.")
  }

  ui.dialog("quit", question, gap: 1, () => {
    ui.text(reason)
    if ui.is_pressed(:char('y'), help: "quit") { ui.quit() }
    if ui.is_pressed(:escape, help: "play on") { state.is_asked_to_quit = false }
    ui.key_help()
  })
}

fn page(unsaved: Text?, contents: fn()) {
  ui.column(width: :fixed(min_columns), height: :fill, gap: 1, padding: (1, 0), () => contents())
  ui.row(gap: 2, () => {
    // The hint has the whole row, unless it has to leave room for the warning.
    hint = " Press Enter for the tablets, or Ctrl-Q to quit."
    ui.label(hint, style: muted, width: if unsaved is none { :fill } else { :fixed(hint.size) })
    if unsaved is some(warning) { ui.label(warning, style: alarm) }
  })
}

fn workbench(state: Desk, paints: Paints, unsaved: Text?) {
  readings = state.game.readings()
  current = readings[state.cursor.tablet]
  all_warnings = conflicts.find(readings)
  warnings = all_warnings.filter(warning => warning.tablet == state.cursor.tablet)

  title_bar(state, readings, all_warnings)
  ui.label(unsaved else "", style: alarm)
  ui.row(height: :fill, gap: 2, () => {
    sketching.canvas(paints, (edit sketch) => clay.draw(edit sketch, state, current, warnings))
    ui.column(width: :fixed(side_width), padding: (0, 1), () => {
      note(current)
      ui.label("")
      concordance(state, current)
    })
  })

  ui.column(height: :fixed(3), () => {
    if state.tray() is some(open) and state.notice.is_empty() {
      tray_strip(state, paints, open)
    } else {
      messages(state, warnings)
    }
  })

  ui.label(key_hints(state), style: muted)
}

// Shows the reply to her last key, or else as many warnings as fit, starting with the cursor's
// line.
fn messages(state: Desk, warnings: [Conflict]) {
  if not state.notice.is_empty() { return ui.text(state.notice, style: heading) }

  nearest_first =
    warnings.sorted_by(warning => (warning.line != state.cursor.line, warning.line is not none))
  var runs = List<Run>()
  for warning in nearest_first {
    if not runs.is_empty() { runs.push(Run { text: "\n" }) }
    place = if warning.line is some(row) { "Line {row + 1}" } else { "The note" }
    runs.push(Run { text: "! {place}: ", style: alarm })
    runs.push(Run { text: warning.message })
  }

  ui.styled_text(runs)
}

// Shows as many of the matching groups as fit, a page at a time.
fn tray_strip(state: Desk, paints: Paints, open: Tray) {
  groups = open.matches(state.game)
  if groups.is_empty() {
    return ui.text("You haven't read any group that way. A number goes in one sign at a time.")
  }

  sketching.canvas(paints, (edit sketch) => {
    width = clay.chip_width(groups, min_tray_chip_width)
    per_page = max((sketch.columns - 1) / (width + 1), 1)
    first = open.index / per_page * per_page
    for index, group in groups[first..].first_items(per_page) {
      slot = Slot { left: 1 + index * (width + 1), width }
      gloss = state.game.notebook.draft(group)
      clay.draw_chip(edit sketch, slot, 0, group, gloss, is_chosen: first + index == open.index)
    }

    if first > 0 { sketch.put(0, 1, "‹", :caption) }
    if first + per_page < groups.size { sketch.put(per_page * (width + 1), 1, "›", :caption) }
  })
}

fn key_hints(state: Desk) -> Str {
  if state.open_guess is not none {
    "Enter or an arrow keeps it   Esc cancels"
  } else if state.tray() is not none {
    "Type your word, or choose with ← →   Enter presses it in   Esc cancels"
  } else if state.is_in_gap() {
    "Type or Enter to add signs   Backspace removes   Ctrl-R show the curator"
  } else {
    "Type to guess   Arrows move   Tab next tablet   Ctrl-F find   ? help"
  }
}

fn title_bar(state: Desk, readings: [Reading], warnings: [Conflict]) {
  ui.row(() => {
    ui.label("Tablets From Nowhere", style: heading)
    ui.label("  box {state.game.box.number}", style: muted)
    if state.game.is_unspaced { ui.label(", unspaced", style: muted) }
    ui.spacer()
    for index, read_as in readings {
      has_warning = warnings.any(warning => warning.tablet == index)
      has_text = index == state.game.box.intact.size and state.unfinished_gap() is not none
      (mark, style) = tab_mark(read_as, has_warning, has_text)
      ui.label(" {index + 1}{mark}", style: Style {
        ..style,
        reverse: index == state.cursor.tablet,
      })
    }
  })
}

// A tick means that the tablet is fully read with no conflict, and not that it's read rightly.
fn tab_mark(read_as: Reading, has_warning: Bool, has_text: Bool) -> (Text, Style) {
  if has_warning { return ("!", alarm) }
  is_read = read_as.adds_up() == true and read_as.lines.all(line => line.is_fully_read())
  if is_read and not has_text { ("✓", Style { color: :green }) } else { (" ", Style {}) }
}

fn note(read_as: Reading) {
  ui.label("The excavators' note", style: heading)
  if read_as.clues.is_empty() {
    ui.text("None came with this one.", style: muted)
  } else {
    ui.text(read_as.clues.map(clue => clue.sentence()).join(" "))
  }
}

// Says where else the group under the cursor appears, what her guess is taken to mean, and what she
// wrote.
fn concordance(state: Desk, read_as: Reading) {
  group = state.group() else return
  copies = state.copies()
  tablets = Set.of(copies.map(spot => "{spot.tablet + 1}")).keys()
  times: Text = if copies.size == 1 { "once" } else { "{copies.size} times" }
  noun = if tablets.size == 1 { "tablet" } else { "tablets" }
  ui.label("This group", style: heading)
  ui.text("Seen {times}, on {noun} {tablets.join(", ")}.")

  // The warnings are drawn from this same cell.
  cell = read_as.lines[state.cursor.line].cells[state.cursor.position]
  if cell.gloss is not :blank { ui.text(taken_as(cell.sense)) }

  // Her words get only the room that's left, or a long guess would squeeze the sentences above it.
  ui.column(height: :fill, () => {
    match cell.gloss {
      :blank => {}
      :ink(words) => ui.text("You wrote “{words}”.")
      :draft(words) => if state.game.notebook.latest_for(group) is some(source) {
        ui.text("“{words}” is a draft from tablet {source.anchor.tablet + 1}.", style: muted)
      }
    }
  })
}

fn taken_as(meant: Sense?) -> Text {
  known = meant else return "Not a word that the curator knows."
  word = match known {
    :number(value) => return "Taken as {value}."
    :goods(goods) => goods.name
    :person(person) => person.name
    :from => "from"
    :to => "to"
    :total => "total"
    :less => "less"
  }

  "Taken as “{word}”."
}
