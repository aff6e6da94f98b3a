// The incidents, indexed by the moves that they hold up.

import ../rules
import ../situation { BadSituation, Incident }
import ../steps { Place }
import ./network { MoveId, Network, Transfer, names_are_unique }
import ./tracks { ResourceId }

// The first position in the caller's list that has an incident's name.
pub type IncidentId = Int

// A move can't be made from `since` up to `until`.
pub data Stoppage { incident: IncidentId, since: Int, until: Int }

pub type Incidents {
  network: read Network,
  // By move, and by resource.
  holds: List<List<Stoppage>>,
  closures: List<List<Stoppage>>,
}

// Each stoppage ends when one of the caller's incidents does, which affects the same moves.
pub spec fn Incidents.comes_from(self, network: Network, incidents: [Incident]) -> Bool {
  every id in 0..network.moves.size {
    every time: Int {
      if @ends_at(id, time) {
        rules.is_incident_over(network.timetable, incidents, network.step(id), time)
      }
    }
  }
}

// A move is held just when one of the caller's incidents holds it.
pub spec fn Incidents.has_holds_of(self, network: Network, incidents: [Incident]) -> Bool {
  opaque

  every id in 0..network.moves.size {
    every time: Int {
      @holds_at(id, time) == rules.is_held_at(network.timetable, incidents, network.step(id), time)
    }
  }
}

pub spec fn Incidents.holds_at(self, id: Int, time: Int) -> Bool {
  @holds.get(id) is some(holds) and any hold in holds { time < hold.until }
}

pub fn Incidents.new(network: Network, incidents: [Incident]) -> Incidents fails BadSituation {
  claim if succeeds { result.comes_from(network, incidents) }
  claim if succeeds { result.has_holds_of(network, incidents) }

  var indexed = Incidents {
    network,
    holds: List.filled(network.moves.size, List<Stoppage>()),
    closures: List.filled(network.users.size, List<Stoppage>()),
  }

  var ids = Map<Text, IncidentId>()
  for index, incident in incidents {
    invariant indexed.comes_from(network, incidents)
    invariant indexed.has_holds_of(network, incidents[..index])

    id = ids.get_or_insert(incident.name, index)
    match incident.effect {
      :holds(event, until) => {
        held = network.find(event.visit, event.side) else fail :unknown_visit(event.visit)
        stoppage = Stoppage { incident: id, since: Int.min_value(), until }
        prove rules.is_incident_over(network.timetable, incidents, network.step(held), until)
        prove every other in 0..network.moves.size {
          if network.step(other).is_named(network.timetable, event) { other == held }
        } by {
          names_are_unique(network, event, other, held)
        }

        indexed.add_hold(held, stoppage)
      }
      :closes(from, to, since, until) => {
        if until < since { fail :backward_closure(incident.name) }
        for found in [network.find_line(from, to), network.find_line(to, from)] {
          line = found else fail :unknown_section(from, to)
          prove every entry, move in network.moves {
            if move.enters == line {
              rules.is_incident_over(network.timetable, incidents, network.step(entry), until)
            }
          } by {
            runs_between(network, entry, Place.line(from, to))
          }

          indexed.add_closure(line, Stoppage { incident: id, since, until })
        }
      }
    }
  }

  indexed
}

proof fn runs_between(network: Network, id: Int, place: Place) {
  require network.share_resource(id, id)
  require network.moves[id].enters == network.tracks.find(place)?.resource
    or network.moves[id].enters == network.tracks.find(place.reversed())?.resource
  claim network.place(id) == place or network.place(id) == place.reversed()
}

fn Incidents.add_hold(edit self, held: MoveId, stoppage: Stoppage) {
  claim every id: Int {
    every time: Int {
      if @ends_at(id, time) {
        (old self).ends_at(id, time) or (id == held and time == stoppage.until)
      }
    }
  }

  claim every id: Int {
    every time: Int {
      @holds_at(id, time)
        == ((old self).holds_at(id, time) or (id == held and time < stoppage.until))
    }
  }

  @holds[held].push(stoppage)
}

fn Incidents.add_closure(edit self, line: ResourceId, stoppage: Stoppage) {
  claim every id, move in @network.moves {
    every time: Int {
      if @ends_at(id, time) {
        (old self).ends_at(id, time) or (move.enters == line and time == stoppage.until)
      }
    }
  }

  @closures[line].push(stoppage)
}

// Whether an incident that's in a move's way ends at this time.
pub spec fn Incidents.ends_at(self, id: Int, time: Int) -> Bool {
  opaque

  has_end(@holds.get(id), time)
    or (@network.moves.get(id) is some(move)
      and move.enters is some(resource)
      and has_end(@closures.get(resource), time))
}

spec fn has_end(found: List<Stoppage>?, time: Int) -> Bool {
  found is some(stoppages) and any stoppage in stoppages { stoppage.until == time }
}

// An incident that would keep a move from being made at `time`.
pub fn Incidents.stoppage_at(self, id: MoveId, time: Int) -> Stoppage? {
  claim if result is some(stoppage) { time < stoppage.until and @ends_at(id, stoppage.until) }

  covering(@holds[id], time) else @closure_at(id, time)
}

fn Incidents.closure_at(self, id: MoveId, time: Int) -> Stoppage? {
  resource = try @network.moves[id].enters
  covering(@closures[resource], time)
}

fn covering(stoppages: [Stoppage], time: Int) -> Stoppage? {
  stoppages.first_where(stoppage => stoppage.since <= time < stoppage.until)
}

// The first time from `ready` on at which no incident is in a move's way.
pub fn Incidents.clear_time(self, id: MoveId, ready: Int) -> Int {
  claim result == ready or (result > ready and @ends_at(id, result))

  var time = ready
  while @stoppage_at(id, time) is some(stoppage) { time = stoppage.until }
  time
}

// When a connection's passengers would be aboard, or none if the onward train isn't held for them.
// It isn't if its way out is closed from then until the allowed wait is over.
pub fn Incidents.hold_until(self, transfer: Transfer, feeder_arrival: Int) -> Int? {
  claim result is none or result == transfer.policy.hold_until(feeder_arrival)

  aboard = try transfer.policy.hold_until(feeder_arrival)
  var opens = aboard
  while @closure_at(transfer.departure, opens) is some(closure) { opens = closure.until }
  if transfer.policy.allows(opens) { aboard } else { none }
}

// When the section that a move enters next closes, after `time`.
pub fn Incidents.next_closure(self, id: MoveId, time: Int) -> Int? {
  closures = @closures[try @network.moves[id].enters]
  closures.map(closure => closure.since).filter(since => since > time).min()
}

// Whether an incident holds this very move at `time`.
pub fn Incidents.is_held(self, id: MoveId, time: Int) -> Bool {
  claim result == @holds_at(id, time)

  @holds[id].any(hold => time < hold.until)
}

// The incident that holds this very move for longest.
pub fn Incidents.longest_hold(self, id: MoveId) -> IncidentId? {
  @holds[id].max_by(hold => hold.until)?.incident
}
