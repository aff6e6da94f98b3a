# knockon

A door fault on one train can make another late an hour afterward. This library, which is written in
Stet and called from Rust, predicts how such a delay spreads, so that an information service can tell
passengers when their train will come and why it's late.

You give it a timetable, reports of where the trains are, and the incidents. It runs the railway
forward, deciding which train goes first and which connections wait. It returns the time of every
arrival and departure, with the incidents behind each delay and the chain of trains that passed it on.

## Use it

Build the library, and run the example below:

    stet release knockon.stet --lib rust -o dist/rust
    cargo run --offline --quiet --manifest-path hosts/rust/Cargo.toml --example door_fault

```rust
use stet_knockon::*;

fn main() -> Result<(), Box<dyn std::error::Error>> {
    let station = |name: &str| Station {
        name: name.into(),
        platforms: vec!["1".into(), "2".into()],
        platform_gap: 30,
    };
    let call = |station: &str, platform: &str, arrival| Call {
        station: station.into(),
        platform: platform.into(),
        is_passenger_stop: true,
        arrival,
        departure: arrival + 30,
        min_run: 300,
        min_dwell: 30,
    };
    let train = |name: &str, calls| Train { name: name.into(), priority: 1, calls };

    // Down leaves B once Up has come off the single track.
    let section = Section { from: "A".into(), to: "B".into(), track: Track::Single, headway: 60 };
    let railway = Railway::new(&Timetable {
        stations: vec![station("A"), station("B")],
        sections: vec![section],
        trains: vec![
            train("Up", vec![call("A", "1", 0), call("B", "1", 330)]),
            train("Down", vec![call("B", "2", 360), call("A", "2", 690)]),
        ],
        connections: vec![],
        turnarounds: vec![],
    })?;

    // Up is due to leave A at 30, but can't until 70.
    let visit = Visit { train: "Up".into(), station: "A".into(), earlier_visits: 0 };
    let effect = Effect::Holds { event: Event { visit, side: Side::Departure }, until: 70 };
    let forecast = railway.forecast(&Situation {
        now: 0,
        reports: vec![],
        incidents: vec![Incident { name: "door fault".into(), effect }],
        spare_carriages: vec![],
        cancelled: vec![],
    })?;

    let arrival = forecast.trains[1].calls[1].arrival.as_ref().ok_or("it has no time")?;
    println!("Down reaches A at {}, {} s late", arrival.expected, arrival.delay);
    for cause in &arrival.causes {
        println!("{} s from {:?}", cause.seconds, forecast.origins[cause.origin]);
        let mut position = cause.last_knock_on;
        while let Some(link) = position.map(|index| &forecast.knock_ons[index]) {
            let waiting = &link.waiting.visit.train;
            println!("  {waiting} waits for {}: {:?}", link.other_train, link.reason);
            position = link.previous;
        }
    }
    Ok(())
}
```

It prints:

```text
Down reaches A at 730, 40 s late
40 s from Incident("door fault")
  Down waits for Up: SingleTrack
```

Leave out `--example door_fault` for a larger demo. In your own program, add
`stet_knockon = { path = "dist/rust" }` to the dependencies.

`Railway::new` checks a day's timetable, and refuses one that the trains couldn't keep.
`railway.forecast` keeps nothing between calls, so give it all of the day's reports and incidents each
time. Times are whole seconds, on a clock of your choice. The types are described in timetable.stet,
situation.stet and forecast.stet, and by `cargo doc`. NOTES.md has the detailed rules, and AGENTS.md has
a map of the code.

A *turnaround* in the timetable says that one train's carriages form another, which has to wait for
them. If that train gets other carriages, name it in `spare_carriages`.

To cancel a train, name it in `cancelled`. The others are then forecast as if it, its connections and
its turnarounds weren't in the timetable. You can't cancel an unknown train, or one that has a report.
If it forms a train that has no report, you have to cancel that too, or give it spare carriages.

## Limits

The figures come from two kinds of test. The *large railway* has 2,600 trains and 52,000 calls in a day,
with or without 2,400 turnarounds. The *random railways* are small and very crowded.

A train is *out of turn* if it has gone ahead of one that the timetable puts on that track first. A
*tangle* is a group of trains that block each other as a result, so that they have to be got out
together. A *gridlock* is a tangle with no way out.

### What a caller has to act on

- **Never use a forecast to decide that a line is clear.** A train on single track is taken to have
  arrived once an opposing one is reported entering, if it could have by then. If it's really still in
  the section, the forecast hides the conflict.
- **Allow a minute and 5 GB for one call.** The large railway takes about 50 ms on a quiet day, and up
  to 800 ms on a bad one, or 3 s with turnarounds. Cancelling adds 30 to 60 ms, and each train whose
  carriages have to go to a siding can add a few seconds. The slowest call that we measured took 59 s,
  when no train had set out all day. The largest needed 5.1 GB, with turnarounds, when nearly every
  report was a little late.
- **Be ready for true reports to be refused as a gridlock,** which leaves every train without a
  forecast. A lost departure report can cause that, and about 1 in 30,000 dropped reports did on random
  railways. So can a very large tangle that has a way out.
- **Name spare carriages whenever they're used.** Otherwise the next train's report at the first one's
  platform is taken to show that the first has arrived, if it could have, though it may still be outside.
- **Report each train's last arrival.** If that's lost, and the train that it forms is reported at
  another platform or too soon, that one is taken to have spare carriages. The first is still forecast
  to come in, with others queued behind it. On single track, the reports may be refused.
- **Cancel a train before its first report.** It can't be cancelled for part of its journey.
- **Check the train that follows a cancelled round trip.** It has to be named for spare carriages, so
  it's shown on time, however late the carriages are that it would really use.

### Times and connections

- **A late train can wait far longer than it needs to, and its time can jump between calls.** On the
  large railway with turnarounds at platforms, a branch train that hasn't set out may lose 20 minutes or
  more. Its time can move by as much, even as the forecast comes true.
- **Who goes first is a rule of thumb,** and doesn't always give the least delay. Each choice is made on
  the times known then, which later choices can change. On random railways, that had these effects:
  - In 1 or 2 forecasts in 1,000, a train's wait cost more than it saved the others. Much more rarely,
    it had no cause, or lost a connection that was in reach.
  - In about 1 in 1,000, a train was kept outside a station for nothing.
  - Of 1,000 late trains, 2 or 3 could have kept their timetable without delaying anyone. One may wait
    behind a jam for a connection that it then misses, even with just three trains and one incident.
- **Getting trains back in turn can delay a punctual one,** even one on the tangle's track that could
  have kept clear. Its wait is then unexplained. That happened in 20 of 120,000 random forecasts, and
  three trains and one incident are enough for it.
- **Later trips aren't weighed.** A train can be made to give way although the one that it forms then
  loses more than was saved.
- **Only the next section's closure stops a connection being held,** so a short hold can still run a
  train into a closure further on.
- **A connection that's surely missed can be listed as unknown,** if the onward train's departure has
  no report. That's so even once it's at its next station, and the feeder has yet to set out.
- **A siding is assumed** wherever carriages can't stay at their platform. It always has room, and
  getting there takes no time or track. In a very large tangle, or with more than 20 trains out of turn,
  one may be assumed that isn't needed.

### Causes

- **Time that was lost for a cancelled train may be unexplained,** since it's never traced to that
  train or its incidents.
- **A wait can turn unexplained as it happens,** if the train's known delay alone didn't call for it.
  That happened on about 2 in 1,000 days on random railways.
- **A cause that's traced through a connection can be longer than the allowed wait.** An incident that
  reaches a train by several routes is one cause, with the chain of the larger part. So a hold of 120 s,
  and then 40 s behind another train that the same fault delayed, read as 160 s by way of the connection.

### Known failures

tests/known_failures.tests has an input for each of these bugs.

- **A chain can have a false link.** It can say that a train followed one that it shares no track with.
- **A connection that's made can be listed as held,** when a wait for carriages has already made the
  train later than its allowed wait. The times are right.

## What's proved

These are proved of every forecast that's returned, and rules.stet states them exactly. All but the last
leave out cancelled trains, so none of those counts as a reason to wait.

- **Nothing is left out.** Every train and call is listed. A time is marked as reported exactly if
  there's a report of it, and it's then a reported time. One is missing only if reports show that the
  train has got that far, or to its last station. Those may be the reports of an opposing train or of
  the one that it forms, as the limits describe.
- **Nothing is predicted early,** or faster than the train's minimum times. Only a train's coming to its
  first platform can be predicted before `now`.
- **Opposing trains don't share a single track,** whatever reports are missing. Runs that are over, or
  are taken to be, aren't covered.
- **Headways and platform gaps are kept** between any two trains that have both yet to enter the section
  or platform.
- **A train waits for its carriages.** It isn't predicted at its platform before the train that forms it
  has finished, or to leave before that one has arrived and had its minimum turn, where those have times.
  That's unless it's named for spare carriages, or is reported at its platform before they arrived.
- **No train waits without a reason.** Each predicted time is the timetabled one, `now`, or the end of a
  minimum time, an incident, a headway, a platform gap or a wait for passengers or carriages. An event
  that went by with no report may count as having had any time up to `now`. That the wait was needed
  isn't proved.
- **A connection is held only within its allowed wait,** and the train doesn't leave before a listed
  hold ends. Where both trains have times, the hold ends when the passengers are aboard, and the
  connection is listed as missed exactly if the train leaves too soon for them.
- **No connection is promised on a guess.** If the feeder's arrival has no time and the train has yet to
  leave, the connection is listed as made or held only if the latest arrival that the reports allow
  would do, and as unknown only if it wouldn't. The report at its platform of a train that the feeder
  forms doesn't count for this.
- **Causes add up** to exactly the length of their delay, and each is at least a second. A delay is
  traced to a connection only if its passengers would be aboard within the allowed wait, where the
  feeder's arrival has a time.
- **A cancelled train has no times and takes no blame.** Just the trains that you name are marked, and
  their connections are missed. No overtake or cause names one, or an incident that holds only those. A
  train that one was to form is cancelled too, is named for spare carriages or has a report.

## What's only tested

**It isn't proved that a forecast is returned.** That good timetables and reports are accepted, and that
a call ends, are only tested. For a lost arrival, that's tested only where another train's report shows
it. Indexes, overflow, that the engine's own order has no gridlock, and that the timetable can be kept
without its cancelled trains are checked on every call. A failure there is an error for that call, and
not a wrong answer.

These are only tested too, by examples and mostly also on random railways against plain models:

- A quiet day's forecast is the timetable, incidents stop trains, and the right overtakes are listed.
- A train keeps behind one that has already entered a section or a platform.
- The right train goes first, within the limits above, and a tangle leaves alone those that keep clear.
- A connection in reach is held. Whether it's listed as made or as held is only tested, and so is
  whatever the proofs leave open when a time is missing.
- Each delay has the right causes, and their chains lead back to where it began. Where reports have
  gaps, the model only limits how much is unexplained.
- No train is sent into a platform where carriages stand, and those go to a siding only when they have
  to. A train waits for carriages whose arrival has no time, and turnarounds never get reports refused.
- Cancelling trains gives the others exactly the forecast of a timetable without them.
- Bad timetables, reports and cancellations are refused with the right reason, and the later of two
  reports of one event counts.

To check all of this, run `stet prove --thorough` and `stet test --thorough --scripts`. The second also
runs the example above, and whole days on the large railway, through the built library.
