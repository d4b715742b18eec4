// Draws the tally at closing time, below the rack as it was left.
import extra/tui { Frame }
import ./arm { slot_width }
import ./night { Night }
import ./stage { Area, Ink }
import ./wording { money, seconds }

const bill = Area { left: 0, top: 12, width: 42, height: 10 }
const review = Area { left: 42, top: 12, width: 38, height: 10 }

table Rating | stars: Str | least_takings: Int | verdict: Str {
  star_turn  | "★★★★★"    | 2800               | "Best arm this side of Memphis!"
  swinging   | "★★★★☆"    | 2300               | "The joint was jumping."
  steady     | "★★★☆☆"    | 1600               | "Not bad. Keep the hearts close."
  squeaky    | "★★☆☆☆"    | 800                | "That arm could use some oil."
  scrap      | "★☆☆☆☆"    | 0                  | "I'm buying a radio."
}

fn rating_for(takings: Int) -> Rating {
  Rating.all.first_where(rating => takings >= rating.least_takings) else :scrap
}

expect rating_for(2800) == :star_turn and rating_for(2799) == :swinging and rating_for(-1) == :scrap
expect rating_for(2300) == :swinging and rating_for(2299) == :steady
expect rating_for(1600) == :steady and rating_for(1599) == :squeaky
expect rating_for(800) == :squeaky and rating_for(799) == :scrap

pub fn stars_for(takings: Int) -> Str { rating_for(takings).stars }

pub fn draw(edit frame: Frame, night: Night, name: Str) {
  stage.put_centered(edit frame, 1, " CLOSING TIME, {name.upper_ascii()} ", Ink.gold.block())
  draw_bill(edit frame, night)
  draw_review(edit frame, night)
}

// Writes a label at the left of one row of an area, and its value at the right.
pub fn put_entry(
  edit frame: Frame,
  area: Area,
  row: Int,
  label: Str,
  value: Str,
  ink: Ink = :plain,
) {
  frame.put(area.left + 3, area.top + row, label, Ink.plain.style())
  frame.put(area.left + area.width - 3 - value.char_count(), area.top + row, value, ink.bold())
}

fn draw_bill(edit frame: Frame, night: Night) {
  bill.outline(edit frame, :gold, "The tally")
  put_entry(edit frame, bill, 2, "Tips", money(night.requests.tips()), :gold)
  put_fine(edit frame, 3, "Silence      {seconds(night.silent_ticks)}", night.silence_fine())
  put_fine(edit frame, 4, "Wrong songs  {night.wrong_songs}", night.wrong_song_fine())
  frame.put(bill.left + 3, bill.top + 6, "─".repeat(bill.width - 6), Ink.dark.style())
  put_entry(edit frame, bill, 7, "Takings", money(night.takings()), :gold)
}

fn put_fine(edit frame: Frame, row: Int, label: Str, fine: Int) {
  put_entry(edit frame, bill, row, label, money(-fine), if fine > 0 { :red } else { :green })
}

fn draw_review(edit frame: Frame, night: Night) {
  review.outline(edit frame, :dark, "The boss says")
  rating = rating_for(night.takings())
  frame.put(review.left + 3, review.top + 2, rating.stars, Ink.gold.bold())
  frame.put(review.left + 3, review.top + 3, "\"{rating.verdict}\"", Ink.pink.style())

  put_entry(edit frame, review, 5, "Requests played", "{night.requests.served.size}")
  put_entry(edit frame, review, 6, "Left waiting", "{night.requests.waiting.size}")
  put_entry(
    edit frame,
    review,
    7,
    "Arm travel",
    (night.travel / slot_width).with_noun("slot", "slots"),
  )
}
