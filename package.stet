stet 55 sha384:26ddffcae810c9e652173bd82c143449b901fbec22662ef3d37be99e9c436ea6b13803723d2f2c6d0cbd96cded67af8a

// All that this program may access. If its code needs more, stet check says what to add.
limits src/main.stet
  may edit $1
  // These keep the answers away from the warnings and the screen.
  only src/box may use src/language.Language.invent
  only src/language may use src/numbers.Numbers.invent
  only src/box may use src/archive.stet
  only src/game may use src/box.TabletBox.judge
  // A verdict comes only from Ctrl-R, or from loading a game that was won.
  only src/desk, src/save may use src/game.Game.submit
  only src/keys may use src/desk.Desk.submit
  only src/save_file may use src/save.decode
  // These can replace her ink, so nothing that stops or saves the game may call them.
  only src/desk may use src/desk.Desk.keep_typed_text
  only src/keys may use src/desk.Desk.go, src/desk.Desk.use_everywhere
  only src/desk, src/save may use src/game.Game.write
