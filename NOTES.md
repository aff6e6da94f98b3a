# Notes

## Rules that must always hold
1. No train is predicted to leave a passenger stop early.
2. Opposing trains are never predicted to share a single-track section, whatever reports are missing.
3. A connection is held only within its allowed wait.
4. The causes of a delay add up to exactly its length in seconds.
5. No train is shown as late without a reason: with no incidents, and no train reported late,
   overdue or out of turn, the forecast is the timetable.
6. Every train that isn't cancelled gets to the end of its journey. The forecast never sends trains
   into a gridlock.
7. A train is kept back or put behind later ones only where that saves them more than it costs the
   train, by priority, counting all that it waits there for them. Its limit is "Who goes first is a
   rule of thumb", in [README.md](README.md#times-and-connections).
8. No connection is promised when a missing report leaves it in doubt.
9. Unless it has spare carriages, no train is predicted to leave before its carriages have arrived
   and had their minimum turn.
10. No train is predicted into a platform where carriages stand for another.
11. Turnarounds never cause a gridlock: reports that are accepted without them are accepted with them.
12. A cancelled train is never given a time, or blamed for another train's delay.
13. No connection is promised from or to a cancelled train.
14. A wait that a train's known delay brought about keeps its causes once it's reported as forecast.
15. A tangle never delays a punctual train that keeps clear of it. Its limit is "Getting trains back in
    turn can delay a punctual one", in [README.md](README.md#times-and-connections).

Apart from those on causes, these are about predictions. A report is repeated even if it breaks one.

## Other rules

### What's refused
- A timetable is refused if punctual trains would break its minimum times, headways, platform gaps or
  transfer times, or the rules for turnarounds.
- Two stations have at most one section between them. A connection joins two trains' passenger stops.
- A turnaround is refused if a train is unknown, forms two trains or is formed by two, or if the next
  doesn't start where the first ends. So is a ring of them.
- Any known train may be named for spare carriages. That changes nothing if it's cancelled or nothing
  forms it, and nor does naming a train twice, there or as cancelled.
- An incident that holds a train has to name one of its calls, even if the train is cancelled.
- Reports are refused if one is after `now`, if a train's times go backward, or if two trains are
  still head-on on single track. Two trains at one platform are accepted, and leave in the order they
  came.
- Reports are refused as a gridlock if no way is found for every train to finish. Each tangle is
  searched separately, for up to 20,000 positions, with only the trains that can't get out of its way in
  timetable order.

### Where trains are
- A train is where its furthest report left it, and one with no report hasn't set out. Once it has
  reached its last platform, it's taken to have cleared that when it was due to.
- A train whose reports end as it enters a section is taken to have arrived, as early as it could, if
  one of these is at a second by which its minimum run and any incident would let it have arrived:
  - An opposing train is reported entering that single track after it. It then stands at its platform.
  - It's on its last section, and the train that it forms, unless named for spare carriages, is first
    reported coming to or leaving the platform where it ends. It had then finished by that report.
- An event that has gone by with no report has no time in the forecast. A train that waits for one, for
  its passengers or its carriages, takes it to have been as early as it could be.
- A report overrules an incident.

### Turnarounds
- If both trains use one platform, the carriages occupy it from the first's arrival until the next
  leaves, and the platform gap still separates the two calls. Otherwise they wait in a siding.
- Until the next train is reported, they also go to a siding if another train is reported at their
  platform after they came. That may be its arrival or its departure, or an arrival that a later report
  implies, as early as it could be. In a tie, the one that was due first came first.
- They go too if the reports leave no other way for every train to finish, but no more go than have to,
  within README.md's limit of 20 trains out of turn. In that search, a tie between two trains goes to
  the one that's due first, and then to the one that was last on the move.
- A train is taken to have spare carriages if it has a report while the first has yet to arrive, or one
  that's earlier than that arrival. Otherwise it's taken to have waited for its carriages as far as its
  reports allow, and a turn that's reported quicker than the minimum is accepted.

### Connections
- A connection is held if its passengers will be aboard within the allowed wait, which is measured from
  the timetabled departure. Otherwise the train doesn't wait at all. Other trains may delay it further.
- A train doesn't wait for a feeder that's queued behind it. Nor does it wait if the section that it
  leaves by is closed from the second that passengers would be aboard to beyond the allowed wait, by one
  closure or several.
- Until the train leaves, a connection from an arrival with no time is `unknown` unless it's missed even
  at the earliest, or made even at the latest. The latest is by the feeder's next report less its
  minimum times, or by when an opposing train entered the single track behind it, whichever is sooner.
  The next train's report at its platform settles no connection, since it may have spare carriages that
  weren't named.

### Who goes first
- A late train runs and stops for its minimum times until it's on time again. One that's reported early
  keeps its track until its timetabled time. One whose platform is in use waits outside the station.
- The library never changes a platform, so trains overtake or cross only where theirs differ.
- Trains go in timetable order, unless changing it costs less delay over the track that the two share.
  Each train's seconds are multiplied by its priority, and a tie changes nothing.
- A train that's let past brings along all those that it has to wait for, and passes any that are stuck
  behind the late one or would be in its way. Each train that's put back counts the most that it's made
  later anywhere that it waits for any of them, with both orders run forward.
- A train also counts what it has already lost at that arrival or departure by letting later trains go
  first, whether they're predicted or reported, unless it's asking to pass an earlier one. That runs from
  when it could otherwise have gone, given incidents, earlier trains and its connections, until it could
  follow the last of them. `now` moves neither end.
- A wait for a platform where carriages stand counts until their next train leaves.
- A train that's going to be held up further on, by an incident, another train or a connection, is kept
  back for one that could get through before that's over, in either direction. It waits at the last
  station where that one can pass it, and leaves as soon as it can follow. A punctual train isn't kept
  back for what will hold up the one that it forms.
- A train is kept outside a station, or from its first platform, for a later train only if it's so late
  that it would give way there anyway. Its lateness alone has to put it in that one's way, if it ran on
  at its minimum times with nothing to hold it. If the other then turns out so late that it no longer
  would, the turn is handed back whatever that costs.
- Any other train that's on time never gives up a turn that the timetable gave it. If untangling the
  reports takes one, it's handed back whatever that costs, where that alone keeps the train on time. A
  punctual train can also pass one that's coming off single track, together with those that untangling
  left waiting to go onto it.
- A feeder doesn't give way to later trains, whatever their priority, if that would lose a connection
  that could still be held. Beyond the track that it gives up, it's taken to have a clear run.
- An overtake is listed where two trains come in on one line and leave on one line in the other order.
  If either starts at the station, it's listed where the second to come leaves first, out of its turn.

### Causes
- Incidents with the same name are one origin.
- Where causes overlap, each second goes to the first of these: the delay that the train brought with
  it, an incident on the spot, and then other trains in the order that they got out of its way. Of two
  incidents that hold one arrival or departure, the one that's listed first comes first.
- Time that's recovered comes off every cause in proportion, and a wait for another train or its
  carriages is divided among that train's causes in the same way.
- A wait for carriages, with the platform gap behind them, counts as delay that the train brought with
  it. At its departure that goes to the minimum turn, unless its late coming to the platform and its
  minimum stop last longer. It then all goes to the causes of that.
- A train that's reported leaving after its feeder arrived, if that was in time for the allowed wait, is
  taken to have waited until it left or the transfer time ran out. That's so whatever was closed, and
  even if it left too soon and the connection is missed.
- If a train is passed at a station, and wasn't late enough for that to pay, but would have been held
  up in the other's way further on, all of its wait goes to whatever would have held it there for
  longest. A punctual train that's put back for a jam is blamed on the head of that jam, even if later
  choices clear its way. Otherwise a train that loses its turn has its own lateness to blame. Each of
  these is apart from any time by which the other train is late too.
- If a train's known delay wouldn't have put it in the other's way, its wait up to `now` counts as time
  that only the reports show, even where an earlier forecast had it stand aside. That delay includes what
  it has by then waited for others. It's enough if it put the train onto its present track behind the
  other, or in the way of one that had to follow the other.
- A turn that's lost only because the other train is reported early is `unexplained`. So is one that's
  lost by a train that's reported to have made up its delay before it came to that track.
- Time that only the reports show is blamed on the longest incident that holds that very arrival or
  departure, and is otherwise `unexplained`. Any of it for which the section ahead was closed goes to
  the closure. Where reports have gaps, more of it is unexplained.
