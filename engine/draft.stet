// Gives every move its time, in the order that the dispatcher chooses.
//
// There's no clock. A move is booked once all that it waits for has been, at the earliest time that
// they allow. Only this module can change a time, so the claims on a draft hold whoever goes first.

import ./carriages { Carriages }
import ./incidents { Incidents }
import ./network { MoveId, Network, TrainId }
import ./order { Order, Span, is_in_stages, one_is_ahead, rearranges }
import ./outlook { Outlook }
import ./past { Past }
import ./reasons { has_reasons, is_reason, reasons_last }
import ./spacing { has_carriages, has_waited, is_paced, is_spaced, keeps_pace, keeps_turnarounds }
import ./standstill { Standstill }

// The day as far as it has been worked out.
pub type Draft {
  network: read Network,
  pub readonly incidents: read Incidents,
  pub readonly past: read Past,
  carriages: read Carriages,
  pub readonly order: Order,
  // For a move that isn't booked yet, this is an estimate, which can only rise.
  pub readonly times: List<Int>,
}
  claim identical(@order.network, @network)
    and identical(@past.network, @network)
    and @past.is_sound()
  claim has_risen(@past.times, @times)
  claim keeps_the_past(@past, @order, @times) and is_in_stages(@past, @order.slots)
  claim @past.has_no_head_on()
  claim keeps_pace(@past, @times)
  claim is_spaced(@past, @order, @times)
  claim keeps_turnarounds(@past, @order, @times)
  claim has_reasons(@past, @incidents, @order, @times)

pub spec fn keeps_the_past(past: Past, order: Order, times: [Int]) -> Bool {
  every id, time in times {
    if past.has_made(id) { order.has_booked(id) and past.times.get(id) == time }
  }
}

// Nothing that was booked has changed, and other moves have only been reordered or put off.
pub spec fn Draft.keeps_bookings_of(self, before: Draft) -> Bool {
  @order.keeps_bookings_of(before.order)
    and has_risen(before.times, @times)
    and every id, time in @times {
      if @order.has_booked(id) { time == before.times[id] }
    }
}

pub spec fn Draft.is_finished(self) -> Bool {
  every id in 0..@times.size { @order.has_booked(id) }
}

pub spec fn has_risen(before: [Int], after: [Int]) -> Bool {
  after.size == before.size and every id, time in after { time >= before[id] }
}

pub fn Draft.new(
  network: Network,
  incidents: Incidents,
  past: Past,
  carriages: Carriages,
  take order: Order,
) -> Draft {
  proved require identical(order.network, network) and order.next_moves == past.next_moves
  proved require is_in_stages(past, order.slots) and past.has_no_head_on()
  proved require identical(past.network, network) and past.is_sound()
  claim identical(result.past, past) and identical(result.incidents, incidents)

  times = first_estimates(incidents, past, proof_only(order))
  var draft = Draft { network, incidents, past, carriages, order, times }
  for turnaround in network.turnarounds { draft.wait_for_carriages(turnaround.next) }

  draft
}

// Each move's time if its train had the railway to itself.
fn first_estimates(incidents: Incidents, past: Past, order: ProofOnly<Order>) -> List<Int> {
  proved require past.is_sound() and identical(order.network, past.network)
  claim has_reasons(past, incidents, order, result)
  claim has_risen(past.times, result) and keeps_pace(past, result)
  claim every id, time in result {
    if past.has_made(id) { time == past.times[id] }
  }

  network = past.network
  var times = copy past.times
  for id, move in network.moves {
    invariant every other, time in times {
      time == past.times[other]
        or time == past.now
        or incidents.ends_at(other, time)
        or (network.step(other).index > 0
          and time <= times[other - 1] + network.moves[other].min_time)
    }

    invariant every other, time in times {
      if other >= id or past.has_made(other) { time == past.times[other] }
    }

    if past.has(id) { continue }

    // A feed needn't say that a train has been brought to its first platform, so that may be before
    // now.
    earliest = if id == network.route(id).first {
      move.scheduled
    } else {
      max(past.now, times[id - 1] + move.min_time)
    }

    times[id] = incidents.clear_time(id, max(earliest, move.scheduled))
  }

  times
}

pub fn Draft.outlook(self) -> Outlook {
  Outlook {
    network: @network,
    incidents: @incidents,
    past: @past,
    carriages: @carriages,
    order: @order,
    times: @times,
  }
}

pub fn Draft.delay(self, id: MoveId) -> Int { @times[id] - @network.moves[id].scheduled }

// Makes a change of order, and returns the one that would undo it.
pub fn Draft.reorder(edit self, change: [Span]) -> ignorable List<Span> {
  proved require @order.can_apply(change)
  claim @order.can_apply(result) and @keeps_bookings_of(old self)
  claim rearranges(change, old @order.slots, @order.slots)
  claim rearranges(result, @order.slots, old @order.slots)

  undo = @order.apply(change)
  proof reasons_last(@past, @incidents, old @order, @times, @order, @times)
  undo
}

// See `Order.allowing_for_turnarounds`.
pub fn Draft.allowing_for_turnarounds(
  edit self,
  idle: Standstill,
  change: List<Span>,
) -> List<Span>? {
  proved require @order.can_apply(change)
  claim @keeps_bookings_of(old self) and @order.slots == old @order.slots
  claim if result is some(spans) { @order.can_apply(spans) }

  found = @order.allowing_for_turnarounds(idle, change, @times)
  proof reasons_last(@past, @incidents, old @order, @times, @order, @times)
  found
}

// The trains just ahead of a move are booked until they're out of its way, and so are its
// carriages.
pub spec fn Draft.is_unblocked(self, id: Int) -> Bool {
  @network.has(id)
    and @order.is_clear(id)
    and (if @order.just_ahead(id - 1) is some(ahead) { @order.has_booked(ahead + 1) })
    and (if @order.just_ahead(id) is some(ahead) {
      @order.has_booked(@network.cleared_by(ahead, id))
    })
    and if @past.turnaround_at(id) is some(turnaround) { @order.has_booked(turnaround.awaited(id)) }
}

// A move that has to be booked before this one can be.
pub fn Draft.blocker(self, id: MoveId) -> MoveId? {
  claim if result is none { @is_unblocked(id) }

  if @order.blocker(id) is some(blocker) { return blocker }
  wait = try @past.carriage_wait(id)
  if @order.is_booked(wait.after) { none } else { wait.after }
}

// Gives a move the time that it would be booked at in the present order.
pub fn Draft.postpone_until_ready(edit self, id: MoveId) {
  proved require not @order.has_booked(id) and @is_unblocked(id)
  claim @keeps_bookings_of(old self) and @order.slots == old @order.slots
  claim has_waited(@order, @times, id) and has_carriages(@past, @order, @times, id)

  @keep_behind_reports(id)
  @postpone(id, @ready_time(id))
}

pub fn Draft.book(edit self, id: MoveId) {
  proved require @order.is_clear(id) and has_waited(@order, @times, id)
  proved require has_carriages(@past, @order, @times, id)
  claim @order.books(id, old @order)

  @order.book(id)
  proof spacing.booking_keeps_spacing(@past, old @order, @order, @times, id)
  proof reasons_last(@past, @incidents, old @order, @times, @order, @times)
}

// When the trains ahead, the carriages and the connecting passengers let a move be made.
fn Draft.ready_time(self, id: MoveId) -> Int {
  proved require @network.has(id) and not @order.has_booked(id) and @order.is_clear(id)
  proved require if @order.just_ahead(id - 1) is some(ahead) { @order.has_booked(ahead + 1) }
  claim @may_postpone(id, result)
  claim if @past.turnaround_at(id) is some(turnaround) {
    @times.get(turnaround.awaited(id)) is some(since) and result >= since + turnaround.gap(id)
  }

  claim if @order.just_ahead(id - 1) is some(ahead) {
    result >= @times[ahead + 1] + @network.margin_between(ahead, id - 1)
  }

  claim if @order.just_ahead(id) is some(ahead) {
    result >= @times[@network.cleared_by(ahead, id)] + @network.margin_between(ahead, id)
  }

  proof if @order.just_ahead(id - 1) is some(ahead) { may_wait_to_leave(self, ahead, id) }
  proof if @order.just_ahead(id) is some(ahead) { may_wait_to_enter(self, ahead, id) }

  var time = @carriage_time(id)
  for found in @order.waits(id) {
    if found is some(wait) { time = max(time, @times[wait.after] + wait.gap) }
  }

  @outlook().after_booked_feeders(id, time)
}

// A move's estimate, or when its carriages are expected to let it be made if that's later.
fn Draft.carriage_time(self, id: MoveId) -> Int {
  claim @may_postpone(id, result) and result >= @times[id]
  claim if @past.turnaround_at(id) is some(turnaround) {
    @times.get(turnaround.awaited(id)) is some(since) and result >= since + turnaround.gap(id)
  }

  wait = @past.carriage_wait(id) else return @times[id]
  max(@times[id], @times[wait.after] + wait.gap)
}

// It's usually enough to keep behind the train just ahead, which has kept behind the others. But
// reported trains needn't have, so the first move after them looks at them all.
fn Draft.keep_behind_reports(edit self, id: MoveId) {
  proved require not @order.has_booked(id) and @order.is_clear(id)
  claim @keeps_bookings_of(old self) and @order.slots == old @order.slots

  if @order.ahead_of(id) is some(last) and @past.has(last) {
    resource = @network.resource(id)
    for slot in 0..@order.slots[last] { @keep_behind(@order.queues[resource][slot], id) }
  }
}

// Puts a move off until it can enter its resource behind a booked one.
pub fn Draft.keep_behind(edit self, ahead: MoveId, id: MoveId) {
  proved require @network.share_resource(ahead, id)
  proved require @order.has_booked(ahead) and not @order.has_booked(id)
  claim @keeps_bookings_of(old self) and @order.slots == old @order.slots

  wait = @network.entry_wait(ahead, id)
  proof may_wait_to_enter(self, ahead, id)
  @postpone(id, @times[wait.after] + wait.gap)
}

// The move has a reason to wait until then, or is that late already.
spec fn Draft.may_postpone(self, id: Int, time: Int) -> Bool {
  @network.has(id)
    and (time <= @times[id] or is_reason(@past, @incidents, @order, @times, id, time))
}

proof fn may_wait_to_enter(draft: Draft, ahead: Int, id: Int) {
  spec network = draft.network
  spec order = draft.order
  spec times = draft.times

  require network.share_resource(ahead, id), order.has_booked(ahead), not order.has_booked(id)

  spec awaited = network.cleared_by(ahead, id)
  spec until = times[awaited] + network.margin_between(ahead, id)
  claim draft.may_postpone(id, until)

  if network.moves[ahead].train == network.moves[id].train {
    reasons.own_moves_come_first(draft.past, times, awaited, id)
  } else {
    one_is_ahead(order, ahead, id)
  }
}

proof fn may_wait_to_leave(draft: Draft, ahead: Int, id: Int) {
  spec network = draft.network
  spec order = draft.order
  spec times = draft.times

  require order.is_ahead(ahead, id - 1), order.has_booked(ahead + 1), not order.has_booked(id)

  spec until = times[ahead + 1] + network.margin_between(ahead, id - 1)
  claim draft.may_postpone(id, until)

  if network.moves[ahead].train == network.moves[id].train {
    reasons.own_moves_come_first(draft.past, times, ahead + 1, id)
  } else {
    prove reasons.is_exit_wait(order, times, ahead, id - 1, until)
  }
}

// Puts a move off until `earliest`, and the train's later moves and trips as far as their slack
// doesn't absorb that.
fn Draft.postpone(edit self, first: MoveId, earliest: Int) {
  proved require not @order.has_booked(first) and @may_postpone(first, earliest)
  claim @keeps_bookings_of(old self) and @times[first] >= earliest

  @postpone_trip(first, earliest)
  var train = @network.moves[first].train
  while @carriages.next_trip(train) is some(next) and @wait_for_carriages(next) { train = next }
}

// Puts a train off until its carriages are expected. Returns whether it then finishes any later.
fn Draft.wait_for_carriages(edit self, train: TrainId) -> ignorable Bool {
  claim @keeps_bookings_of(old self)

  route = @network.routes[train]
  ending = (@times[route.last - 1], @times[route.last])
  for id in route.first..route.first + 2 {
    if not @order.is_booked(id) { @postpone_trip(id, @carriage_time(id)) }
  }

  (@times[route.last - 1], @times[route.last]) != ending
}

fn Draft.postpone_trip(edit self, first: MoveId, earliest: Int) {
  proved require not @order.has_booked(first) and @may_postpone(first, earliest)
  claim @keeps_bookings_of(old self) and @times[first] >= earliest

  end = @network.route(first).last + 1
  for id in first..end {
    invariant has_risen(old @times, @times)
    invariant has_reasons(@past, @incidents, @order, @times)
    invariant id > first or @times == old @times
    invariant every other, time in @times { first <= other < id or time == (old @times)[other] }
    invariant id == first or @times[first] >= earliest
    invariant every other in 0..@times.size {
      (other == id and first < id < end) or is_paced(@past, @times, other)
    }

    ready = if id == first { earliest } else { @times[id - 1] + @network.moves[id].min_time }
    time = @incidents.clear_time(id, max(ready, @times[id]))
    if time == @times[id] { return }

    spec earlier = @times
    prove is_reason(@past, @incidents, @order, @times, id, time)
    @times[id] = time
    proof reasons_last(@past, @incidents, @order, earlier, @order, @times)
  }
}
