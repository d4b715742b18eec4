// The records that the jukebox holds.

pub table Record  | letter: Char | title: Str              | seconds: Int {
  open_all_night  | 'A'          | "Open All Night"        | 12
  blue_plate      | 'B'          | "Blue Plate Boogie"     | 10
  cherry_cola     | 'C'          | "Cherry Cola Kiss"      | 9
  drive_in        | 'D'          | "Drive-In Dreamboat"    | 13
  eggs_over_easy  | 'E'          | "Eggs Over Easy"        | 8
  fins_and_chrome | 'F'          | "Fins and Chrome"       | 10
  gravy_train     | 'G'          | "Gravy Train Blues"     | 14
  hubcap_hop      | 'H'          | "Hubcap Hop"            | 8
  icebox          | 'I'          | "Icebox Heart"          | 11
  jitterbug       | 'J'          | "Jitterbug Jane"        | 9
  ketchup         | 'K'          | "Ketchup on My Collar"  | 10
  last_slice      | 'L'          | "Last Slice of Pie"     | 12
  malt_shop       | 'M'          | "Malt Shop Moon"        | 13
  nickel          | 'N'          | "Nickel for Your Love"  | 9
  one_shake       | 'O'          | "One Shake, Two Straws" | 11
  pompadour       | 'P'          | "Pompadour Stomp"       | 8
  quit_honking    | 'Q'          | "Quit Your Honkin'"     | 10
  refill          | 'R'          | "Refill My Cup"         | 11
}

test "the records are lettered in order, so no two share a letter" {
  expect Record.all.map(record => "{record.letter}").join("") == "ABCDEFGHIJKLMNOPQR"
}
