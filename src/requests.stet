// Who is waiting for which record, and what each of them tips.
import ./customers { Customer }
import ./records { Record }

pub type Cents = Int where 0 <= it <= 100

pub table tip_for(passed_over: Size) -> Cents {
  0    => 100
  1    => 70
  2    => 45
  3    => 25
  4    => 10
  else => 0
}

// Nobody pays more for being treated worse.
claim every fewer: Size, more: Size {
  if fewer <= more { tip_for(more) <= tip_for(fewer) }
}

// These are the amounts that README.md gives.
claim every passed_over: Size {
  tip_for(passed_over) == ([100, 70, 45, 25, 10].get(passed_over) else 0)
}

pub data Request {
  customer: Customer,
  record: Record,
  // How many requests were made before this one.
  number: Size,
  // How many later requests have been played ahead of this one.
  passed_over: Size = 0,
}

pub fn Request.tip(self) -> Cents { tip_for(@passed_over) }

// `waiting` has the oldest request first, and `served` is in the order of play.
pub type Requests {
  pub readonly waiting: List<Request> = [],
  pub readonly served: List<Request> = [],
}
  // The count that decides a tip is exactly the later requests that have been played so far.
  claim every request in @waiting {
    request.passed_over == @served.count(other => other.number > request.number)
  }
  // That count never changes once the request is served.
  claim every at, request in @served { request.passed_over == later_than(request, @served[..at]) }
  // The line is in the order that its requests were made.
  claim is_oldest_first(@waiting)
  // Each request that was ever made is either waiting or served, and only once.
  claim every number in 0..@waiting.size + @served.size {
    @waiting.count(request => request.number == number)
        + @served.count(request => request.number == number)
      == 1
  }
  // A new request is later than all of the others.
  claim every request in @waiting { request.number < @waiting.size + @served.size }
  claim every request in @served { request.number < @waiting.size + @served.size }

pub fn Requests.new() -> Requests { Requests {} }

pub fn Requests.add(edit self, customer: Customer, record: Record) {
  claim @served == old @served
  claim @waiting
    == old @waiting + [Request { customer, record, number: old @waiting.size + old @served.size }]

  @waiting.push(Request { customer, record, number: @waiting.size + @served.size })
}

// Serves everyone who is waiting for this record, and returns their requests.
pub fn Requests.play(edit self, record: Record) -> List<Request> {
  claim result == (old @waiting).filter(request => request.record == record)
  claim @served == old @served + result
  claim every request in @waiting { request.record != record }

  // Nobody else is dropped, or moved in the line.
  claim @waiting.map(as_made)
    == (old @waiting).filter(request => request.record != record).map(as_made)

  claim every customer: Customer {
    @waiting.count(request => request.customer == customer)
      <= (old @waiting).count(request => request.customer == customer)
  }

  // Requests that are served together aren't ahead of each other.
  claim every request in result {
    request.passed_over == (old @served).count(other => other.number > request.number)
  }

  proof permutation_partition(@waiting, one => one.record == record, one => one.record != record)
  answered = @waiting.filter(request => request.record == record)
  @waiting = @waiting.filter(request => request.record != record).map(request => {
    ahead = answered.count(other => other.number > request.number)
    Request { ..request, passed_over: request.passed_over + ahead }
  })

  proof counts_hold_after_serving(@served, answered)
  @served.extend(answered)
  answered
}

// Requests that are served together go in order, so none has a later one ahead of it in the batch.
proof fn counts_hold_after_serving(served: [Request], batch: [Request]) {
  require every at, request in served { request.passed_over == later_than(request, served[..at]) }
  require every request in batch { request.passed_over == later_than(request, served) }
  require is_oldest_first(batch)
  claim every at, request in served + batch {
    request.passed_over == later_than(request, (served + batch)[..at])
  }
}

spec fn later_than(request: Request, others: [Request]) -> Int {
  others.count(other => other.number > request.number)
}

spec fn is_oldest_first(line: [Request]) -> Bool {
  every later in 0..line.size {
    every earlier in 0..later { line[earlier].number < line[later].number }
  }
}

pub spec fn as_made(request: Request) -> Request { Request { ..request, passed_over: 0 } }

// The position in line of the first request for this record, counting from 0.
pub fn Requests.place_of(self, record: Record) -> Size? {
  @waiting.find_where(request => request.record == record)
}

pub fn Requests.tips(self) -> Int {
  claim result == @served.sum(request => tip_for(request.passed_over))

  @served.sum(request => Int(request.tip()))
}
