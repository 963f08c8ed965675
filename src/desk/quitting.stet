// What becomes of her work when the game stops.
part of desk

// Asks her to confirm if quitting would lose some of her work. If she isn't asked, she may go.
pub fn Desk.ask_before_quitting(edit self) {
  // **With no file, she's asked before any work on an unfinished game is lost.**
  claim if not @is_asked_to_quit and @storage is :memory and @game.key is none {
    @game.notebook.guesses.is_empty()
      and @game.ties.is_empty()
      and @game.restoration.all(groups => groups.is_empty())
      and (if @open_guess is some(words) { words.is_blank() } else { true })
      and every row: Size { @gap_text(row).is_empty() }
  }

  // **With a file, she's asked just when she's typing other words over her ink.**
  claim if @storage is not :memory {
    @is_asked_to_quit == match (@open_guess, @gloss()) {
      (some(words), :ink(inked)) => unicode.trim(words) != inked
      else => false
    }
  }

  // Asking changes nothing else, so she can play on.
  claim identical(self, Desk { ..old self, is_asked_to_quit: @is_asked_to_quit })

  has_work = not @game.notebook.guesses.is_empty()
    or not @game.ties.is_empty()
    or @game.restoration.any(groups => groups.size > 0)
    or (@open_guess is some(words) and not words.is_blank())
    or @trays.any((_, open) => not open.query.is_empty())
  @is_asked_to_quit = if @storage is :memory {
    has_work and @game.key is none
  } else {
    @open_guess is some(words) and @gloss() is :ink(inked) and unicode.trim(words) != inked
  }
}

// A half-typed guess is kept only where there's no ink, since she'd have no way to take it back.
pub fn Desk.prepare_last_save(edit self) {
  // **Stopping leaves all her ink as it was,** and in its order.
  spec earlier = old @game.notebook.guesses
  claim earlier.size <= @game.notebook.guesses.size
    and @game.notebook.guesses[..earlier.size] == earlier

  // **Over a draft or nothing, what she was typing is kept.**
  claim if succeeds and old @open_guess is some(words) and (old self).gloss() is not :ink(_) {
    unicode.trim(words).is_empty() or @game.has_spread(@cursor, unicode.trim(words))
  }

  if @open_guess is some(words) and @gloss() is not :ink(_) { @game.write(@cursor, words) }
}
