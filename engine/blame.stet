// Divides a delay among its origins, without gaining or losing a second.

import ./incidents { IncidentId }
import ./network { MoveId }

pub type Source = incident(IncidentId) | unexplained(MoveId)

// `link` is the last knock-on by which the source reached this train, if it didn't strike it
// directly.
pub data Share { source: Source, seconds: Int, link: Size? = none }

// It has one share for each source.
pub type Blame { pub readonly shares: List<Share> = [], pub readonly total: Int = 0 }
  claim @total == @shares.sum(share => share.seconds)
  claim every share in @shares { share.seconds > 0 }

pub fn Blame.new() -> Blame {
  claim result.total == 0

  Blame {}
}

// A source that's already here keeps the link of the larger share, so that shares don't multiply as
// a delay spreads. Returns whether the new share's link was kept.
pub fn Blame.add(edit self, share: Share) -> ignorable Bool {
  require share.seconds > 0
  claim @total == old @total + share.seconds

  @total += share.seconds
  index = @shares.find_where(each => each.source == share.source) else {
    @shares.push(share)
    return true
  }

  is_larger = share.seconds > @shares[index].seconds
  @shares[index].seconds += share.seconds
  if is_larger { @shares[index].link = share.link }
  is_larger
}

// Divides `seconds` in the same proportions. What one share loses to rounding is carried to the
// next.
pub fn Blame.scaled(self, seconds: Int) -> Blame {
  require @total > 0 and seconds >= 0
  claim result.total == seconds

  var shares = List<Share>(), carry: i128 = 0
  for index, share in @shares {
    invariant 0 <= carry < @total
    invariant shares.sum(each => each.seconds) * @total + carry
      == seconds * @shares[..index].sum(each => each.seconds)

    due = i128(seconds) * share.seconds + carry
    part = Int(due / @total)
    carry = due % @total
    if part > 0 { shares.push(Share { ..share, seconds: part }) }
  }

  Blame { shares, total: seconds }
}

// A move's time, with all of its delay accounted for.
pub type Account { pub readonly scheduled: Int, pub readonly time: Int, pub readonly blame: Blame }
  claim @blame.total == max(@time - @scheduled, 0)

pub fn Account.new(scheduled: Int, time: Int, take blame: Blame) -> Account {
  proved require blame.total == max(time - scheduled, 0)
  claim result.scheduled == scheduled and result.time == time

  Account { scheduled, time, blame }
}
