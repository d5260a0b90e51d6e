// Works the menu. records.tests reads the records that it shows.
import system { FakeDisk }
import ./game { Game, MenuRow, down, escape, left, right, up }

with Fs, Disk, FileInfo, FileControl = FakeDisk.new()

test "the menu's story says that landing too soon can backfire" {
  expect Game.at_menu().screen().contains("landing too soon can give bounce away.")
}

test "the menu gives each performer's key for each move" {
  screen = Game.at_menu().screen()
  for line in ["Fay Jun", " F   J   push ", " D   K   step ", " S   L   rest "] {
    expect screen.contains(line)
  }
}

test "the menu starts the chosen routine, and Esc twice comes back" {
  var game = Game.at_menu()
  game.press(down + down + up)
  expect game.screen().contains("▸ First Loan")
  game.press("\r")
  expect game.screen().starts_with(" First Loan") and game.screen().contains("[Fay 4]")
  game.press(escape)
  game.press(escape)
  game.press(up + up)
  expect game.screen().contains("▸ Encore")
  game.press(up)
  expect game.screen().contains("▸ Top of the Bill")
}

test "Space starts the chosen routine too, and doesn't pause it" {
  var game = Game.at_menu()
  game.press(down + " ")
  expect game.header().starts_with(" First Loan") and game.header().contains("[Fay 4]")
  expect game.header().ends_with(" 0:00.0") and game.screen().contains("Space pause")
}

test "the Encore's row chooses among 99 shows, and the menu then explains flying" {
  var game = Game.at_menu()
  game.press(right)
  expect game.menu_row("Encore") == MenuRow { act: "Encore show 1 Fay 2 Jun 5 Fay 3", record: "" }
  expect not game.screen().contains("flying")

  game.press(down.repeat(5) + left)
  expect game.menu_row("Encore").act.starts_with("▸ Encore show 99 ")
  expect game.screen()
    .contains("8 s if it's flying: your partner isn't resting as it scores, and nobody")
  expect game.screen().contains("←→ show")
  game.press(right.repeat(17))
  expect game.menu_row("Encore")
    == MenuRow { act: "▸ Encore show 17 Fay 2 Jun 3 Jun 4", record: "" }
  game.press(down)
  expect game.screen().contains("▸ Warm-up") and game.menu_row("Encore").act.contains("show 17")
}
