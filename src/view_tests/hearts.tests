// The hollow hearts that mark tomorrow's favorites.
import system { FakeDisk }
import ../screens
import ../ticks { tick_length }
import ./player { Player }

with Fs, Disk, FileInfo, FileControl = FakeDisk.new()

fn Player.hollow_hearts(edit self) -> Int { @screen().lines()[4].count("♡") }

// The letters of the filed records that have this mark.
fn Player.marked_with(edit self, heart: Char) -> List<Char> {
  rows = @screen().lines().map(line => line.char_list())
  List
    .filled_by(22, slot => 11 + 3 * slot)
    .filter(column => rows[4][column] == heart)
    .map(column => rows[5][column])
}

fn Player.check_mondays_hearts(edit self) {
  (full, hollow) = (@marked_with('♥'), @marked_with('♡'))
  monday = "CHMKJP".char_list()
  expect monday.all(letter => full.has(letter) or hollow.has(letter))
  expect not hollow.is_empty() and hollow.all(letter => monday.has(letter))
}

test "tomorrow's favorites are marked from 11:00 pm" {
  var player = Player.in_new_week()
  player.press(" ")
  player.skip_to(3 * 60 * 40 - 1)
  expect player.screen().contains("10:59 pm") and not player.screen().contains("♡")

  player.wait(tick_length)
  at_eleven = player.screen()
  expect at_eleven.contains("11:00 pm") and player.hollow_hearts() >= 2
  night = copy player.app.game.night

  player.wait_for_closing()
  expect player.hollow_hearts() == 2

  player.press("\r ")
  screens.check_machine(at_eleven, night, player.app.game.night.roster.favorites)
  board = player.screen()
  monday = ["Mabel  ♥ C", "Duke   ♥ H", "Rosa   ♥ M", "Hank   ♥ K", "Peggy  ♥ J", "Otis   ♥ P"]
  expect monday.count(loves => board.contains(loves)) == 4
  expect Set.of(player.app.game.night.roster.favorites).size == 6
}

test "on Sunday, Monday's favorites are marked from 11:00 pm" {
  var player = Player.before_sunday()
  player.press(" ")
  player.skip_to(3 * 60 * 40 - 1)
  expect player.screen().contains("10:59 pm") and not player.screen().contains("♡")

  player.wait(tick_length)
  expect player.screen().contains("11:00 pm")
  player.check_mondays_hearts()

  player.wait_for_closing()
  player.check_mondays_hearts()
}
