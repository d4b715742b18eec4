// Draws the tally at closing time, below the rack as it was left.
import extra/tui { Frame }
import ./arm { slot_width }
import ./night { Night }
import ./rating { rating_for }
import ./stage { Area, Ink }
import ./wording { money, seconds }

const bill = Area { left: 0, top: 12, width: 42, height: 10 }
const review = Area { left: 42, top: 12, width: 38, height: 10 }

pub fn draw(edit frame: Frame, night: Night, name: Str) {
  stage.put_centered(edit frame, 1, " CLOSING TIME, {name.upper_ascii()} ", Ink.gold.block())
  draw_bill(edit frame, night)
  draw_review(edit frame, night)
}

fn draw_bill(edit frame: Frame, night: Night) {
  bill.outline(edit frame, :gold, "The tally")
  bill.put_entry(edit frame, 2, "Tips", money(night.requests.tips()), :gold)
  put_fine(edit frame, 3, "Silence      {seconds(night.silent_ticks)}", night.silence_fine())
  put_fine(edit frame, 4, "Wrong songs  {night.wrong_songs}", night.wrong_song_fine())
  bill.put_divider(edit frame, 6)
  bill.put_entry(edit frame, 7, "Takings", money(night.takings()), :gold)
}

fn put_fine(edit frame: Frame, row: Int, label: Str, fine: Int) {
  bill.put_entry(edit frame, row, label, money(-fine), if fine > 0 { :red } else { :green })
}

fn draw_review(edit frame: Frame, night: Night) {
  review.outline(edit frame, :dark, "The boss says")
  rating = rating_for(night.takings())
  frame.put(review.left + 3, review.top + 2, rating.stars, Ink.gold.bold())
  frame.put(review.left + 3, review.top + 3, "\"{rating.verdict}\"", Ink.pink.style())

  review.put_entry(edit frame, 5, "Requests played", "{night.requests.served.size}")
  review.put_entry(edit frame, 6, "Left waiting", "{night.requests.waiting.size}")
  travel = (night.travel / slot_width).with_noun("slot", "slots")
  review.put_entry(edit frame, 7, "Arm travel", travel)
}
