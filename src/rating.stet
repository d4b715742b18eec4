// What the boss makes of a night's takings.

pub table Rating | stars: Str | verdict: Str {
  star_turn      | "★★★★★"    | "Best arm this side of Memphis!"
  swinging       | "★★★★☆"    | "The joint was jumping."
  steady         | "★★★☆☆"    | "Not bad. Keep the hearts close."
  squeaky        | "★★☆☆☆"    | "That arm could use some oil."
  scrap          | "★☆☆☆☆"    | "I'm buying a radio."
}

pub table rating_for(cents: Int) -> Rating {
  2800..      => :star_turn
  2300..=2799 => :swinging
  1600..=2299 => :steady
  800..=1599  => :squeaky
  else        => :scrap
}

expect rating_for(2800) == :star_turn and rating_for(2799) == :swinging and rating_for(-1) == :scrap
expect rating_for(2300) == :swinging and rating_for(2299) == :steady
expect rating_for(1600) == :steady and rating_for(1599) == :squeaky
expect rating_for(800) == :squeaky and rating_for(799) == :scrap
