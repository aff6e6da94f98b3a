// Lemmas that turn what's proved of the engine's moves into the rules, which are in the caller's
// terms.

import ../forecast { Forecast }
import ../rules
import ../situation { Situation }
import ../steps { Step }
import ./draft
import ./explain { Link, is_in_reach }
import ./incidents { Incidents }
import ./network { Network, Transfer, resources_are_tracks }
import ./order { Order, is_in_stages, one_is_ahead }
import ./past { Past }
import ./publish { shows, shows_links, shows_outcomes }
import ./reasons
import ./spacing
import ./turnarounds { Turnaround }
import ../timetable

pub proof fn reports_are_repeated(
  situation: Situation,
  past: Past,
  times: [Int],
  forecast: Forecast,
) {
  require shows(forecast, past, times), past.records(situation.reports), past.now == situation.now
  require every id, time in times {
    if past.has_made(id) { time == past.times[id] }
  }

  claim rules.repeats_the_reports(past.network.timetable, situation, forecast)

  network = past.network
  prove every step: Step {
    if step.is_in(network.timetable) and step.is_reported(forecast) {
      rules.has_its_report(network.timetable, situation, forecast, step)
    }
  } by {
    id = network.move_of(step)
    prove past.is_reported[id] and past.has_made(id)
    prove step.time(forecast) == past.times[id] and past.times[id] <= situation.now
  }
}

pub proof fn steps_are_timed(
  situation: Situation,
  past: Past,
  incidents: Incidents,
  times: [Int],
  forecast: Forecast,
) {
  require shows_reports(forecast, situation, past, incidents, times), past.has_evidence(incidents)
  require past.network.has_all_turnarounds(), past.has_turnarounds(situation.spare_carriages)
  claim rules.times_every_step(past.network.timetable, situation, forecast)

  network = past.network
  prove every step: Step {
    if step.is_in(network.timetable) and step.timing(forecast) is none {
      rules.has_gone_by(network.timetable, situation, forecast, step)
    }
  } by {
    prove past.is_gap(network.move_of(step))
    latest = past.next_moves[step.train] - 1
    seen = if past.is_evident(incidents, latest) { latest } else { latest - 1 }
    arrival_is_shown(situation, past, incidents, times, forecast, seen, past.now)
    if network.turnarounds.first_where(
      turnaround => turnaround.arrival == seen
        and past.keeps(turnaround)
        and past.shows_carriages(incidents, turnaround)
    ) is some(turnaround) {
      carriages_are_shown(situation, past, incidents, times, forecast, turnaround)
    }
  }
}

proof fn carriages_are_shown(
  situation: Situation,
  past: Past,
  incidents: Incidents,
  times: [Int],
  forecast: Forecast,
  turnaround: Turnaround,
) {
  spec network = past.network
  spec timetable = network.timetable

  require shows_reports(forecast, situation, past, incidents, times)
  require network.has_all_turnarounds(), past.has_turnarounds(situation.spare_carriages)
  require past.keeps(turnaround), past.shows_carriages(incidents, turnaround)

  claim rules.is_shown_by_next_train(
    timetable,
    situation,
    forecast,
    network.step(turnaround.arrival),
  )

  planned = timetable.turnarounds.first_where(
    each => turnaround.stands_for(timetable, network.routes, each)
  ) else never
  (arrival, start) = (network.step(turnaround.arrival), network.step(turnaround.start))
  resources_are_tracks(network, turnaround.arrival, turnaround.start)
  prove rules.turns_between(timetable, planned, arrival, start)
  prove not situation.spare_carriages.has(planned.next)
  prove network.move_of(arrival.previous()) == turnaround.arrival - 1
  prove network.move_of(start.next()) == turnaround.start + 1
  prove rules.shows_carriages(timetable, situation, forecast, arrival, start)
}

// The engine's reports and incidents are the caller's, and the forecast repeats the reports.
pub spec fn shows_reports(
  forecast: Forecast,
  situation: Situation,
  past: Past,
  incidents: Incidents,
  times: [Int],
) -> Bool {
  shows(forecast, past, times)
    and past.now == situation.now
    and incidents.has_holds_of(past.network, situation.incidents)
    and every id, time in times {
      if past.has_made(id) { time == past.times[id] }
    }
}

proof fn opposed_moves(network: Network, a: Int, b: Int) {
  require network.share_resource(a, a), network.share_resource(b, b)
  claim rules.are_opposed(network.timetable, network.step(a), network.step(b))
    == (network.share_resource(a, b)
      and network.resource_of(a).kind is :single_track
      and network.moves[a].is_reversed != network.moves[b].is_reversed)
  claim if network.resource_of(a).kind is :single_track { a % 2 == 1 }

  resources_are_tracks(network, a, b)
}

proof fn arrival_is_shown(
  situation: Situation,
  past: Past,
  incidents: Incidents,
  times: [Int],
  forecast: Forecast,
  id: Int,
  deadline: Int,
) {
  spec network = past.network
  spec timetable = network.timetable

  require shows_reports(forecast, situation, past, incidents, times), network.has(id)

  claim past.shows_arrival(incidents, id, deadline)
    == rules.is_shown_to_have_arrived(timetable, situation, forecast, network.step(id), deadline)

  step = network.step(id)
  prove every other in 0..times.size {
    past.is_shown_by(incidents, id, other)
      == rules.shows_arrival(timetable, situation, forecast, step, network.step(other))
  } by {
    entry_is_shown(situation, past, incidents, times, forecast, id, other)
  }

  prove every other in 0..times.size {
    if past.is_reported[other] { network.step(other).reported(forecast) == past.times[other] }
  }

  prove every opposing: Step {
    if rules.shows_arrival(timetable, situation, forecast, step, opposing)
        and opposing.reported(forecast) is some(time)
        and time <= deadline {
      past.shows_arrival(incidents, id, deadline)
    }
  } by {
    prove past.is_shown_by(incidents, id, network.entry_of(opposing))
  }
}

proof fn entry_is_shown(
  situation: Situation,
  past: Past,
  incidents: Incidents,
  times: [Int],
  forecast: Forecast,
  id: Int,
  other: Int,
) {
  spec network = past.network

  require shows_reports(forecast, situation, past, incidents, times),
    network.has(id),
    network.has(other)

  claim past.is_shown_by(incidents, id, other) == rules.shows_arrival(
    network.timetable,
    situation,
    forecast,
    network.step(id),
    network.step(other),
  )

  if network.step(id).index > 0 and network.share_resource(other, other) {
    opposed_moves(network, id - 1, other)
  }
}

proof fn next_report_is_shown(
  situation: Situation,
  past: Past,
  incidents: Incidents,
  times: [Int],
  forecast: Forecast,
  id: Int,
  deadline: Int,
) {
  spec network = past.network

  require shows_reports(forecast, situation, past, incidents, times), network.has(id)
  decreases times.size - id

  claim past.is_seen_in_time(id, deadline)
    == rules.is_seen_in_time(network.timetable, forecast, network.step(id), deadline)

  if id < network.route(id).last {
    next_report_is_shown(
      situation,
      past,
      incidents,
      times,
      forecast,
      id + 1,
      deadline + network.moves[id + 1].min_time,
    )
  }
}

pub proof fn nothing_is_early(past: Past, times: [Int], forecast: Forecast) {
  require shows(forecast, past, times), draft.has_risen(past.times, times)
  claim rules.is_nowhere_early(past.network.timetable, forecast)

  network = past.network
  prove every step: Step {
    if step.is_in(network.timetable) and step.predicted(forecast) is some(time) {
      time >= step.scheduled(network.timetable)
    }
  } by {
    prove not past.has(network.move_of(step))
  }
}

pub proof fn minimum_times_are_kept(past: Past, times: [Int], forecast: Forecast) {
  require shows(forecast, past, times), spacing.keeps_pace(past, times)
  require every id, time in times {
    if past.has_made(id) { time == past.times[id] }
  }

  claim rules.keeps_minimum_times(past.network.timetable, past.now, forecast)

  network = past.network
  prove every step: Step {
    if step.is_in(network.timetable) and step.index > 0 and step.predicted(forecast) is some(time) {
      time >= past.now
        and rules.soonest(network.timetable, forecast, step.previous()) is some(since)
        and time >= since + step.min_time(network.timetable)
    }
  } by {
    id = network.move_of(step)
    prove spacing.is_paced(past, times, id) and not past.has_made(id)
    prove network.move_of(step.previous()) == id - 1
    if past.is_gap(id - 1) {
      prove network.move_of(step.previous().previous()) == id - 2 and past.is_reported[id - 2]
    }
  }
}

// The forecast shows the times of an order that's booked to its end.
spec fn shows_bookings(forecast: Forecast, past: Past, order: Order, times: [Int]) -> Bool {
  shows(forecast, past, times)
    and identical(past.network, order.network)
    and past.has_no_head_on()
    and (every id, time in times {
      if past.has_made(id) { time <= past.now }
    })
    and is_in_stages(past, order.slots)
    and spacing.is_spaced(past, order, times)
    and every id in 0..times.size { order.has_booked(id) }
}

// What a forecast says of one move.
proof fn move_is_shown(past: Past, times: [Int], forecast: Forecast, id: Int) {
  require shows(forecast, past, times), past.network.has(id)

  spec step = past.network.step(id)
  claim step.predicted(forecast) == if past.has_made(id) { none } else { times[id] }
  claim step.time(forecast) == times[id] or (step.time(forecast) is none and past.has_made(id))
  claim if past.network.moves[id].enters is not none {
    past.network.step(id + 1) == step.next()
      and (id % 2 == 0 or past.has_made(id + 1) or step.time(forecast) == times[id])
  }
}

pub proof fn opposing_trains_are_apart(past: Past, order: Order, times: [Int], forecast: Forecast) {
  require shows_bookings(forecast, past, order, times)
  claim rules.keeps_opposing_trains_apart(past.network.timetable, forecast)

  network = past.network
  prove every a: Step {
    every b: Step {
      if rules.are_opposed(network.timetable, a, b)
          and rules.is_unfinished(forecast, a)
          and rules.is_unfinished(forecast, b) {
        rules.is_over_before(forecast, a, b) or rules.is_over_before(forecast, b, a)
      }
    }
  } by {
    one = network.entry_of(a)
    other = network.entry_of(b)
    resources_are_tracks(network, one, other)
    one_is_ahead(order, one, other)
    if order.is_ahead(one, other) {
      run_is_over_first(past, order, times, forecast, one, other)
    } else {
      run_is_over_first(past, order, times, forecast, other, one)
    }
  }
}

proof fn run_is_over_first(
  past: Past,
  order: Order,
  times: [Int],
  forecast: Forecast,
  ahead: Int,
  behind: Int,
) {
  spec network = past.network

  require shows_bookings(forecast, past, order, times), order.is_ahead(ahead, behind)
  require network.moves[ahead].is_reversed != network.moves[behind].is_reversed
  require rules.is_unfinished(forecast, network.step(ahead))

  claim rules.is_over_before(forecast, network.step(ahead), network.step(behind))

  move_is_shown(past, times, forecast, ahead + 1)
  move_is_shown(past, times, forecast, behind)
  prove not past.has_made(ahead + 1)
  prove spacing.keeps_behind(past, order, times, ahead, behind)

  // If the one behind had set out, the reports would have been refused.
  prove past.is_one_way(network.moves[ahead].enters else never)
  prove not past.has_made(behind)
}

pub proof fn margins_are_kept(past: Past, order: Order, times: [Int], forecast: Forecast) {
  require shows_bookings(forecast, past, order, times)
  claim rules.keeps_margins(past.network.timetable, forecast)

  network = past.network
  prove every a: Step {
    every b: Step { rules.keep_their_margin(network.timetable, forecast, a, b) }
  } by {
    if a.enters(network.timetable) is not none and b.enters(network.timetable) is not none {
      one = network.entry_of(a)
      other = network.entry_of(b)
      resources_are_tracks(network, one, other)
      if a.train != b.train
          and network.share_resource(one, other)
          and a.predicted(forecast) is not none
          and b.predicted(forecast) is not none {
        one_is_ahead(order, one, other)
        if order.is_ahead(one, other) {
          stays_behind(past, order, times, forecast, one, other)
        } else {
          stays_behind(past, order, times, forecast, other, one)
        }
      }
    }
  }
}

proof fn stays_behind(
  past: Past,
  order: Order,
  times: [Int],
  forecast: Forecast,
  ahead: Int,
  behind: Int,
) {
  spec network = past.network

  require shows_bookings(forecast, past, order, times), order.is_ahead(ahead, behind)
  require network.step(ahead).predicted(forecast) is not none
  require network.step(behind).predicted(forecast) is not none

  claim rules.is_behind(
    forecast,
    network.step(ahead),
    network.step(behind),
    network.cleared_by(ahead, behind) == ahead,
    network.margin_between(ahead, behind),
  )

  move_is_shown(past, times, forecast, ahead)
  move_is_shown(past, times, forecast, behind)
  prove spacing.keeps_behind(past, order, times, ahead, behind)
}

pub proof fn outcomes_agree(
  situation: Situation,
  past: Past,
  incidents: Incidents,
  times: [Int],
  forecast: Forecast,
) {
  require shows_reports(forecast, situation, past, incidents, times),
    shows_outcomes(forecast, past, incidents, times)
  require past.network.has_all_connections()
  claim rules.holds_within_allowed_waits(past.network.timetable, situation, forecast)

  network = past.network
  prove every index, connection in network.timetable.connections {
    rules.is_outcome_of(
      network.timetable,
      situation,
      forecast,
      connection,
      forecast.connections[index],
    )
  } by {
    transfer = network.transfers[index]
    move_is_shown(past, times, forecast, transfer.departure)
    needed_by = times[transfer.departure] - connection.transfer
    arrival_is_shown(situation, past, incidents, times, forecast, transfer.arrival, needed_by)
    next_report_is_shown(situation, past, incidents, times, forecast, transfer.arrival, needed_by)
  }
}

pub proof fn reasons_are_shown(
  situation: Situation,
  past: Past,
  incidents: Incidents,
  order: Order,
  times: [Int],
  forecast: Forecast,
) {
  spec network = past.network

  require shows_bookings(forecast, past, order, times), spacing.keeps_pace(past, times)
  require reasons.has_reasons(past, incidents, order, times)
  require incidents.comes_from(network, situation.incidents), past.now == situation.now
  require network.has_all_turnarounds(), past.has_turnarounds(situation.spare_carriages)
  require spacing.keeps_turnarounds(past, order, times)

  claim rules.waits_only_for_a_reason(network.timetable, situation, forecast)

  prove every step: Step {
    if step.is_in(network.timetable) and step.predicted(forecast) is some(time) {
      rules.has_reason(network.timetable, situation, forecast, step, time)
    }
  } by {
    id = network.move_of(step)

    // The engine has a reason. The four kinds that name another train each need a lemma.
    prove reasons.is_reason(past, incidents, order, times, id, times[id])
    if reasons.is_carriage_wait(past, times, id, times[id]) {
      turnaround_is_shown(situation, past, order, times, forecast, id)
    }

    prove every transfer in network.transfers {
      if transfer.departure == id and reasons.is_hold(order, times, transfer, times[id]) {
        rules.is_hold_over(network.timetable, past.now, forecast, step, times[id])
      }
    } by {
      hold_is_shown(past, order, times, forecast, transfer, times[id])
    }

    prove every ahead in 0..times.size {
      if reasons.is_entry_wait(past, order, times, ahead, id, times[id]) {
        rules.is_track_clear(network.timetable, past.now, forecast, step, times[id])
      }
    } by {
      entry_wait_is_shown(past, order, times, forecast, ahead, id)
    }

    prove every ahead in 0..times.size {
      if reasons.is_exit_wait(order, times, ahead, id - 1, times[id]) {
        rules.is_track_clear(network.timetable, past.now, forecast, step, times[id])
      }
    } by {
      exit_wait_is_shown(past, order, times, forecast, ahead, id)
    }
  }
}

proof fn turnaround_is_shown(
  situation: Situation,
  past: Past,
  order: Order,
  times: [Int],
  forecast: Forecast,
  id: Int,
) {
  spec network = past.network
  spec timetable = network.timetable

  require shows_bookings(forecast, past, order, times), past.now == situation.now
  require network.has_all_turnarounds(), past.has_turnarounds(situation.spare_carriages)
  require network.has(id), spacing.has_carriages(past, order, times, id)
  require reasons.is_carriage_wait(past, times, id, times[id])

  claim rules.is_turn_over(timetable, situation, forecast, network.step(id), times[id])

  turnaround = past.turnaround_at(id) else never
  planned = timetable.turnarounds.first_where(
    each => turnaround.stands_for(timetable, network.routes, each)
  ) else never
  move_is_shown(past, times, forecast, turnaround.arrival)
  move_is_shown(past, times, forecast, turnaround.arrival + 1)
  prove rules.is_turned_by(
    timetable,
    past.now,
    forecast,
    network.step(id),
    times[id],
    planned,
    network.step(turnaround.arrival),
  )
}

pub proof fn turnarounds_are_kept(
  situation: Situation,
  past: Past,
  order: Order,
  times: [Int],
  forecast: Forecast,
) {
  spec network = past.network
  spec timetable = network.timetable

  require shows_bookings(forecast, past, order, times),
    spacing.keeps_turnarounds(past, order, times)
  require draft.keeps_the_past(past, order, times)
  require network.has_all_turnarounds(), past.has_turnarounds(situation.spare_carriages)

  claim rules.waits_for_carriages(timetable, situation, forecast)

  prove every planned in timetable.turnarounds {
    if not situation.spare_carriages.has(planned.next) {
      rules.is_kept(timetable, forecast, planned)
    }
  } by {
    turnaround = network.turnarounds.first_where(
      each => each.stands_for(timetable, network.routes, planned)
    ) else never
    turnaround_is_kept(past, order, times, forecast, planned, turnaround)
  }
}

proof fn turnaround_is_kept(
  past: Past,
  order: Order,
  times: [Int],
  forecast: Forecast,
  planned: timetable.Turnaround,
  turnaround: Turnaround,
) {
  spec network = past.network

  require shows_bookings(forecast, past, order, times),
    spacing.keeps_turnarounds(past, order, times)
  require draft.keeps_the_past(past, order, times)
  require turnaround.stands_for(network.timetable, network.routes, planned)
  require past.may_overrule(turnaround) or past.keeps(turnaround)

  claim rules.is_kept(network.timetable, forecast, planned)

  arrival = Step {
    train: turnaround.first,
    index: turnaround.arrival - network.routes[turnaround.first].first,
  }

  start = Step { train: turnaround.next, index: 0 }
  prove network.move_of(arrival) == turnaround.arrival
    and network.move_of(arrival.next()) == turnaround.arrival + 1
  prove network.move_of(start) == turnaround.start
    and network.move_of(start.next()) == turnaround.start + 1
  move_is_shown(past, times, forecast, turnaround.arrival + 1)
  move_is_shown(past, times, forecast, turnaround.start + 1)
  prove past.has_made(turnaround.start)
    or spacing.has_carriages(past, order, times, turnaround.start)
  prove past.has_made(turnaround.start + 1)
    or spacing.has_carriages(past, order, times, turnaround.start + 1)
  prove if past.may_overrule(turnaround) {
    rules.keeps_turn(forecast, arrival, start, planned.min_turn)
  }
}

proof fn hold_is_shown(
  past: Past,
  order: Order,
  times: [Int],
  forecast: Forecast,
  transfer: Transfer,
  time: Int,
) {
  spec network = past.network

  require shows_bookings(forecast, past, order, times)
  require network.transfers.has(transfer), reasons.is_hold(order, times, transfer, time)

  claim rules.is_hold_over(
    network.timetable,
    past.now,
    forecast,
    network.step(transfer.departure),
    time,
  )

  move_is_shown(past, times, forecast, transfer.arrival)
  connection = network.timetable.connections[network.transfers.find(transfer) else never]
  prove rules.joins(
    network.timetable,
    connection,
    network.step(transfer.arrival),
    network.step(transfer.departure),
  )
}

proof fn entry_wait_is_shown(
  past: Past,
  order: Order,
  times: [Int],
  forecast: Forecast,
  ahead: Int,
  id: Int,
) {
  spec network = past.network

  require shows_bookings(forecast, past, order, times), network.has(id), not past.has_made(id)
  require reasons.is_entry_wait(past, order, times, ahead, id, times[id])

  claim rules.is_track_clear(network.timetable, past.now, forecast, network.step(id), times[id])

  margin = network.resource_of(ahead).margin
  prove spacing.keeps_behind(past, order, times, ahead, id)
  resources_are_tracks(network, ahead, id)
  prove rules.is_cleared_by(
    network.timetable,
    past.now,
    forecast,
    network.step(id),
    times[id],
    network.step(ahead),
    margin,
  )
}

proof fn exit_wait_is_shown(
  past: Past,
  order: Order,
  times: [Int],
  forecast: Forecast,
  ahead: Int,
  id: Int,
) {
  spec network = past.network

  require shows_bookings(forecast, past, order, times), network.has(id)
  require reasons.is_exit_wait(order, times, ahead, id - 1, times[id])

  claim rules.is_track_clear(network.timetable, past.now, forecast, network.step(id), times[id])

  margin = network.resource_of(ahead).margin
  move_is_shown(past, times, forecast, ahead)
  prove rules.is_cleared_by(
    network.timetable,
    past.now,
    forecast,
    network.step(id),
    times[id],
    network.step(ahead),
    margin,
  )
}

pub proof fn blamed_holds_are_allowed(past: Past, times: [Int], links: [Link], forecast: Forecast) {
  spec network = past.network

  require shows(forecast, past, times), shows_links(forecast, network, links)
  require every link in links { link.is_allowed(network, times) }

  claim rules.blames_only_allowed_holds(network.timetable, forecast)

  prove every index, knock_on in forecast.knock_ons {
    if knock_on.reason is :connection {
      rules.is_allowed_hold(network.timetable, forecast, knock_on)
    }
  } by {
    link = links[index]
    number = network.transfers.find_where(
      transfer => is_in_reach(transfer, times, link.awaited, link.waiting)
    ) else never
    connection = network.timetable.connections[number]
    move_is_shown(past, times, forecast, link.awaited)
    prove rules.joins(
      network.timetable,
      connection,
      network.step(link.awaited),
      network.step(link.waiting),
    )
  }
}
