fn line_for(records: [Record]) -> Requests {
  var requests = Requests.new()
  for record in records { requests.add(:nurse, record) }
  requests
}

fn Requests.tips_for_playing(edit self, record: Record) -> List<Int> {
  @play(record).map(request => Int(request.tip()))
}

test "requests that are played in order all tip in full" {
  var requests = line_for([:icebox, :nickel])
  expect requests.tips_for_playing(:icebox) == [100]
  expect requests.tips_for_playing(:nickel) == [100]
  expect requests.tips() == 200 and requests.waiting.is_empty()
}

test "one song serves everyone who asked for it, and passes over those between them" {
  var requests = line_for([:icebox, :nickel, :icebox, :icebox, :refill])
  expect requests.tips_for_playing(:icebox) == [100, 100, 100]
  expect requests.tips_for_playing(:nickel) == [45]
  expect requests.tips_for_playing(:refill) == [100]
}

test "a song that nobody asked for passes nobody over" {
  var requests = line_for([:icebox])
  expect requests.play(:nickel).is_empty() and requests == line_for([:icebox])
}

test "the tip falls with each later request that's played first" {
  (later, tip) = each((0, 100), (1, 70), (2, 45), (3, 25), (4, 10), (5, 0), (30, 0))
  var requests = line_for([:icebox])
  for _ in 0..later {
    requests.add(:duke, :nickel)
    _ = requests.play(:nickel)
  }

  expect requests.tips_for_playing(:icebox) == [tip]
}

// There are only a few records here, so that requests often share one.
type Choice = Int where 0 <= it < 4
type Step = ask(Choice) | play(Choice)

// Works from the whole history, as the spec words it. Returns how many later requests were played
// ahead of each one, or none if it was never played.
fn passed_over_in(steps: [Step]) -> List<Int?> {
  var played_at = List<Int?>()
  for at, step in steps {
    :ask(choice) = step else continue
    wait = steps[at..].find_where(later => later == :play(choice))
    played_at.push(wait.map(ahead => at + ahead))
  }

  List.filled_by(played_at.size, number => played_at[number].map(mine => {
    Int(played_at[number + 1..].count(theirs => theirs is some(time) and time < mine))
  }))
}

test "it agrees with a count over the whole history" (steps: List<Step>) {
  var requests = Requests.new()
  for step in steps {
    match step {
      :ask(choice) => requests.add(:nurse, Record.all[choice])
      :play(choice) => _ = requests.play(Record.all[choice])
    }
  }

  expected = passed_over_in(steps)
  expect requests.waiting.size == expected.count(count => count is none)
  expect requests.served
      .sorted_by(request => request.number)
      .map(request => Int(request.passed_over))
    == expected.filter_map(count => count)
}
