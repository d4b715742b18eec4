// The records that the jukebox holds.

pub table Record  | letter: Char | title: Str              | seconds: Int {
  open_all_night  | 'A'          | "Open All Night"        | 12
  blue_plate      | 'B'          | "Blue Plate Boogie"     | 10
  cherry_cola     | 'C'          | "Cherry Cola Kiss"      | 8
  drive_in        | 'D'          | "Drive-In Dreamboat"    | 11
  eggs_over_easy  | 'E'          | "Eggs Over Easy"        | 7
  fins_and_chrome | 'F'          | "Fins and Chrome"       | 9
  gravy_train     | 'G'          | "Gravy Train Blues"     | 12
  hubcap_hop      | 'H'          | "Hubcap Hop"            | 7
  icebox          | 'I'          | "Icebox Heart"          | 10
  jitterbug       | 'J'          | "Jitterbug Jane"        | 8
  ketchup         | 'K'          | "Ketchup on My Collar"  | 9
  last_slice      | 'L'          | "Last Slice of Pie"     | 10
  malt_shop       | 'M'          | "Malt Shop Moon"        | 11
  nickel          | 'N'          | "Nickel for Your Love"  | 8
  one_shake       | 'O'          | "One Shake, Two Straws" | 10
  pompadour       | 'P'          | "Pompadour Stomp"       | 7
  quit_honking    | 'Q'          | "Quit Your Honkin'"     | 9
  refill          | 'R'          | "Refill My Cup"         | 9
}

test "the records are lettered in order, so no two share a letter" {
  expect Record.all.map(record => "{record.letter}").join("") == "ABCDEFGHIJKLMNOPQR"
}
