# Notes

## Rules that must always hold
1. No train is predicted to leave a passenger stop early.
2. Opposing trains are never predicted to share a single-track section, whatever reports are missing.
3. A connection is held only within its allowed wait.
4. The causes of a delay add up to exactly its length in seconds.
5. No train is shown as late without a reason: with no incidents, and no train reported late,
   overdue or out of turn, the forecast is the timetable.
6. Every train that isn't cancelled gets to the end of its journey. The forecast never sends trains
   into a gridlock.
7. A train is kept back or put behind later ones only where that saves them more than it costs the
   train, by priority, counting all that it waits there for them.
8. No connection is promised when a missing report leaves it in doubt.
9. Unless it has spare carriages, no train is predicted to leave before its carriages have arrived
   and had their minimum turn.
10. No train is predicted into a platform where carriages stand for another.
11. Turnarounds never cause a gridlock: reports that are accepted without them are accepted with them.
12. A cancelled train is never given a time, or blamed for another train's delay.
13. No connection is promised from or to a cancelled train.
14. A wait that a train's known delay brought about keeps its causes once it's reported as forecast.
15. A tangle never delays a punctual train that keeps clear of it.

## Other rules

### Timetables
- A timetable is refused if its trains couldn't keep it, by their own minimum times, headways,
  platform gaps and transfer times.
- Two stations have at most one section between them. A connection joins two trains' passenger stops.
- To change a platform, make a new Railway. The library never changes one, so trains can only
  overtake or cross where the timetable gives them different platforms.
- A turnaround is refused if a train is unknown, forms two trains or is formed by two, if the next
  doesn't start where the first ends, or if punctual trains would break the next two rules. So is a
  ring of them, which only trains that take no time could otherwise make.

### Turnarounds
- The next train comes to its platform no sooner than the first finishes, and leaves no sooner than
  the minimum turn after the first's last arrival. If either has no time, it was as early as it could be.
- If both use one platform, the carriages occupy it from that arrival until the next train leaves, and
  the platform gap still separates the two calls. Otherwise they wait in a siding, which always has room.
- A train that's named as having spare carriages isn't formed by its turnaround, and later ones stand.
  Naming a train twice, or one that nothing forms, changes nothing. An unknown name is refused.
- A train whose reports end as it enters its last section is taken to have arrived if the train that it
  forms is first reported coming to or leaving the platform where it ends, at a second by which its
  minimum run and any incident would let it have arrived. That's unless the next is named for spare
  carriages. It came and finished as early as it could, and by that report. Its last call has no times.
- A train is taken to have spare carriages if it has a report while the first has yet to arrive, or one
  that's earlier than that arrival. A turn that's reported quicker than the minimum is accepted.
- Until the next train is reported, its carriages are taken to go to a siding if another train is
  reported at their platform after they came, or if the reports leave no other way for every train to
  finish. The next train still waits for them. Where any of several would do, no more go than have to.
  With more than 20 trains out of turn, only the quicker searches are tried before a siding is assumed.
- That other train's report may be of its arrival or its departure. An arrival that's only implied by
  a later report counts too, as early as it could be. In a tie, the one that was due first came first.
- If a later report shows that the next train has set out, it's taken to have waited for its carriages
  as far as that report allows.
- A train that's waiting for its carriages gives way like any late train, but never goes ahead of them.
  Delay that would pass to a later trip doesn't count in choosing who goes first. A wait for a platform
  where carriages stand does count, until the next train leaves.
- A punctual train isn't kept back because the train that it forms is going to be held up.
- A wait for carriages is divided among the first train's causes, by a `turnaround` link. It counts as
  delay that the next train brought with it, and keeps those causes once the trains are reported. The
  platform gap behind its own carriages is part of that wait.
- The delay that the next train brings to its departure goes to the minimum turn, unless its late
  coming to the platform and its minimum stop last longer. It then all goes to the causes of that.

### Cancellations
- The other trains get the forecast that they would if a cancelled train, its connections and its
  turnarounds weren't in the timetable. So carriages that would have formed it don't keep their platform.
- A cancelled train keeps its place in the list, with its calls and no times. A connection from it or
  to it is missed, even if the other train has already left.
- An incident that holds it delays nothing, but still has to name one of its calls.
- Naming a train twice changes nothing, and nor does naming a cancelled one for spare carriages.
- An unknown name is refused, and so is a train that has any report. So is one whose carriages form
  another, unless that one is cancelled too, is named for spare carriages or has a report.

### Reports
- A train is where its furthest report left it, and one with no report hasn't set out. So a finished
  train still needs the report of its last arrival, unless another train shows it. A train between
  stations is given by its departure.
- A train that's left on single track is taken to have arrived if an opposing train is reported
  entering after it, at a second by which its minimum run and any incident would let it have arrived.
  It's taken to have done so as early as it could, and stands at its platform.
- Nothing is predicted before `now`, except that a train may be taken to be at its first platform
  already. A train is taken to have cleared its last platform when it was due to.
- A reported time is repeated as it's given, even an early departure, and is marked as reported. The
  rules that must always hold are about predictions, apart from those on causes.
- An event that has gone by with no report has no time in the forecast.
- A train waits for a feeder whose arrival has no time as if that came as early as it could. Until the
  train leaves, the connection is `unknown` unless it's missed even so, or would be made had the feeder
  come as late as it could. That's by its next report less its minimum times, or by when an opposing
  train entered the single track behind it, whichever is sooner. The report of the train that it forms
  at its platform settles no connection, since that train may have spare carriages that weren't named.
- A report overrules an incident. Of two reports of one event, the later in the list counts.
- Reports are refused if one is after `now`, if a train's times go backward, or if two trains are
  still head-on on single track. Two trains at one platform are accepted, and leave in the order they
  came.
- Reports are refused as a gridlock if no way is found for every train to finish. Each search stops
  after 20,000 positions, so a very large tangle could be refused although it has a way out. Only the
  trains that can't get out of a tangle's way in timetable order count toward that, and separate
  tangles are searched separately.

### Dispatching
- No time is predicted early anywhere, so a train doesn't pass a station early either. One that's
  reported early keeps its track until its timetabled time, and others may have to wait for it.
- A late train runs and stops for its minimum times until it's on time again.
- A train whose platform is in use waits on the section outside the station.
- Trains go in timetable order, unless changing it costs less delay over the track that the two share.
  Each train's seconds are multiplied by its priority, and a tie changes nothing.
- A train's side counts what it would lose now, and what it has already lost at that arrival or
  departure by letting trains that are later in the timetable go first, whether they're predicted or
  reported. That runs from when it could otherwise have gone, given incidents, earlier trains and its
  connections, until it could follow the last of them. `now` moves neither end.
- What a train has already lost doesn't count when it asks to pass an earlier train.
- A train that's let past brings along all those that it has to wait for. So the change is made only
  if the trains that pass there save more than it costs the one that's put back. That cost is the most
  that it's made later anywhere that it waits for any of them, with both orders run forward.
- A train that's ready sooner can pass a late one together with the trains that are stuck behind it.
  Then what it costs each of them counts.
- A train that's going to be held up further on, by an incident, another train or a connection, is kept
  back for one that could get through before that's over. It waits at the last station where that one
  can pass it, and leaves as soon as it can follow. The other train may be an opposing one.
- So are any others that would be stuck in that train's way, and the whole wait of each counts.
- A train isn't kept back outside a station, or from coming to its first platform, unless it's so
  late that it would give way there anyway.
- Nor does it give way there to a later train unless its lateness alone would put it in that one's way,
  if it ran on at its minimum times with nothing to hold it. If the other train then turns out so late
  that it no longer would, the turn is handed back whatever that costs.
- Any other train that's on time never gives up a turn that the timetable gave it. If untangling the
  reports takes one, it's handed back whatever that costs, where that alone keeps the train on time.
- A punctual train can also pass one that's coming off single track, together with those that
  untangling left waiting to go onto it.
- An overtake is listed where two trains come in on one line and leave on one line in the other order.
  If either starts at the station, it's listed where the second to come leaves first, out of its turn.
- A connection is held if its passengers will be aboard within the allowed wait. Otherwise the train
  doesn't wait at all. A held train may then be delayed further by other trains.
- Nor does it wait if the section that it leaves by is closed from the second that they'd be aboard
  to beyond the end of the allowed wait, by one closure or several. A train that has already left is
  taken to have waited as usual, whatever was closed.
- A train doesn't wait for a feeder that's queued behind it, as reports can leave one.
- The allowed wait is measured from the timetabled departure. A train that's already later than that
  isn't held any further.
- A feeder doesn't give way to later trains, whatever their priority, if that would lose a connection
  that could still be held. Beyond the track that it gives up, it's taken to have a clear run.

### Causes
- Where causes overlap, each second goes to the first of these: the delay that the train brought with
  it, an incident on the spot, and then other trains in the order that they got out of its way.
- Time that's recovered comes off every cause in proportion, and a wait for another train is divided
  among that train's causes in the same way.
- If a train is passed at a station, and wasn't late enough for that to pay, but would have been held
  up in the other's way further on, its wait goes to whatever would have held it there for longest.
  That's so for all of the wait, even if it was in fact standing for a reason that wasn't reported.
- Otherwise a train that loses its turn has its own lateness to blame. Either way, that's apart from
  any time by which the other train is late too. If its known delay wouldn't have put it in that
  train's way, its wait up to `now` counts as time that only the reports show, even where an earlier
  forecast had it stand aside.
- Its known delay is enough if it put the train onto its present track behind the other, or in the way
  of one that had to follow the other. That includes the time that it has by then waited for others.
- A punctual train that's put back for a jam is blamed on the head of that jam, even if later choices
  clear its way.
- A turn that's lost only because the other train is reported early is `unexplained`. So is one that's
  lost by a train that's reported to have made up its delay before it came to that track.
- An origin that reaches a train by several routes is one cause, with the chain of the larger part.
  Incidents with the same name are one origin.
- A wait can be traced to a feeder although the connection is listed as missed, which it is whenever
  the train left before the transfer time was up.
- Time that only the reports show is blamed on an incident that holds that very arrival or departure,
  and is otherwise `unexplained`. Any of it for which the section ahead was closed goes to the closure.
  Where reports have gaps, more of it is unexplained.
