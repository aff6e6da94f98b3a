// The incidents, indexed by the moves that they hold up.

import ../situation { BadSituation, Incident }
import ./network { MoveId, Network }
import ./tracks { ResourceId }

// The first position in the caller's list that has an incident's name.
pub type IncidentId = Int

// A move can't be made from `since` up to `until`.
pub data Stoppage { incident: IncidentId, since: Int, until: Int }

pub type Incidents {
  network: read Network,
  holds: Map<MoveId, List<Stoppage>> = Map(),
  closures: Map<ResourceId, List<Stoppage>> = Map(),
}

pub fn Incidents.new(network: Network, incidents: [Incident]) -> Incidents fails BadSituation {
  var indexed = Incidents { network }
  var ids = Map<Text, IncidentId>()
  for index, incident in incidents {
    id = ids.get_or_insert(incident.name, index)
    match incident.effect {
      :holds(event, until) => {
        held = network.find(event.visit, event.side) else fail :unknown_visit(event.visit)
        stoppage = Stoppage { incident: id, since: Int.min_value(), until }
        indexed.holds.get_or_insert(held, []).push(stoppage)
      }
      :closes(from, to, since, until) => {
        if until < since { fail :backward_closure(incident.name) }
        for found in [network.find_line(from, to), network.find_line(to, from)] {
          line = found else fail :unknown_section(from, to)
          indexed.closures.get_or_insert(line, []).push(Stoppage { incident: id, since, until })
        }
      }
    }
  }

  indexed
}

// Whether an incident that's in a move's way ends at this time.
pub spec fn Incidents.ends_at(self, id: Int, time: Int) -> Bool {
  opaque

  has_end(@holds.get(id), time)
    or (@network.moves.get(id) is some(move)
      and move.enters is some(resource)
      and has_end(@closures.get(resource), time))
}

spec fn has_end(found: List<Stoppage>?, time: Int) -> Bool {
  found is some(stoppages) and any stoppage in stoppages { stoppage.until == time }
}

// An incident that would keep a move from being made at `time`.
pub fn Incidents.stoppage_at(self, id: MoveId, time: Int) -> Stoppage? {
  claim if result is some(stoppage) { time < stoppage.until and @ends_at(id, stoppage.until) }

  if @holds.get(id) is some(holds) and covering(holds, time) is some(hold) { return hold }

  resource = try @network.moves[id].enters
  covering(try @closures.get(resource), time)
}

fn covering(stoppages: [Stoppage], time: Int) -> Stoppage? {
  stoppages.first_where(stoppage => stoppage.since <= time < stoppage.until)
}

// The first time from `ready` on at which no incident is in a move's way.
pub fn Incidents.clear_time(self, id: MoveId, ready: Int) -> Int {
  claim result == ready or (result > ready and @ends_at(id, result))

  var time = ready
  while @stoppage_at(id, time) is some(stoppage) { time = stoppage.until }
  time
}

// The incident that holds this very move for longest.
pub fn Incidents.longest_hold(self, id: MoveId) -> IncidentId? {
  (try @holds.get(id)).max_by(hold => hold.until)?.incident
}
