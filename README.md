# knockon

A library for Rust that predicts how a train delay spreads. It runs a late railway forward through
single tracks, overtaking stops, held connections and turnarounds. It returns every arrival and
departure, with the incidents behind each delay and the chain of trains that passed them on.

## Try it

    stet release knockon.stet --lib rust -o dist/rust
    cargo run --offline --quiet --manifest-path hosts/rust/Cargo.toml

The demo reports a door fault at 08:07. Part of what it prints is:

    Branch 503D reaches Tanigawa at 09:29:50, 50 s late
      50 s from a door fault on Local 101M
        then at Yamate, Branch 501D waits for passengers from Local 101M
        then at Tanigawa, Branch 502D waits for Branch 501D to clear the single track
        then at Yamate, Branch 503D waits for the carriages of Branch 502D
    Local 104M reaches Sakuradai at 09:23:00, 60 s late
      60 s from a door fault on Local 101M
        then at Yamate, Branch 501D waits for passengers from Local 101M
        then at Tanigawa, Branch 502D waits for Branch 501D to clear the single track
        then at Yamate, Local 104M waits for passengers from Branch 502D

    Express 1M will now overtake Local 101M at Sakuradai.

## Call it

Add `stet_knockon = { path = "dist/rust" }` to your dependencies, and start from
hosts/rust/src/main.rs. There are two calls:

- `Railway::new(&timetable)` checks a day's stations, platforms, sections, trains, connections and
  turnarounds. A turnaround says that one train's carriages form another, and how long that takes.
- `railway.forecast(&situation)` takes the time now, the day's position reports so far, the incidents,
  the trains that get spare carriages and those that are cancelled. It keeps nothing between calls, so
  call it again whenever those change.

Times are whole seconds, on a clock of your choice. The types are described in timetable.stet,
situation.stet and forecast.stet, and by `cargo doc`. NOTES.md says how trains are dispatched and
delays are blamed.

To cancel a train, put its name in the situation's `cancelled`. It keeps its place in the forecast,
with `is_cancelled` set and no times, and its connections are missed. The others are forecast as if it
weren't in the timetable. An unknown name is refused with `UnknownTrain`. A train that has a report is
refused with `CannotCancel`, and so is one that would leave another without carriages. So if it forms
a train that has no report, cancel that too or name it in `spare_carriages`.

A train that's reported leaving after its feeder arrived is taken to have waited for it, until it left
or the transfer time ran out. If it left at or before the feeder's arrival, or the feeder was too late
for the allowed wait, it isn't taken to have waited, and that time may be unexplained.

A day of 2,600 trains and 52,000 calls takes about 50 ms to forecast, or 400 to 800 ms when it's badly
disrupted. It took 1 s and 700 MB when nearly every report was the origin of a delay, and 4 to 7 s when
a morning's or a whole day's trains had never set out. The worst that we measured was 59 s, when nothing
had set out and the locals alternated between terminal platforms.

With those trains joined by 2,400 turnarounds, the badly disrupted day takes about 1 s, or 2 to 3 s if
the platforms are changed so that local and branch trains turn where they arrive. Finding out that
carriages have to go to a siding can add a few seconds for each train. The worst that we measured were
8 s and 3.9 GB when nearly every report was a little late, and 28 s, with those platforms, when a
morning's trains had never set out.

With any train cancelled, each call numbers the rest of the timetable again, which adds 30 to 60 ms.

## Limits

- **One call can need 4 to 5 GB.** That's the large day with turnarounds when nearly every report is a
  little late. It reached 5.1 GB with the day's incidents still listed.
- **One call can take a minute,** even without turnarounds, on a day when nothing has set out.
- **A train can't be cancelled partway.** It's for the whole journey, and only until its first report.
- **Carriages don't pass over a cancelled round trip.** The train after it has to be named for spare
  carriages. It's then shown on time, however late the carriages are that it would really use.
- **Time that was lost for a cancelled train may be unexplained.** If another has already waited for it,
  the reports still show that delay, but it's never traced to the cancelled train or its incidents.
- **A real conflict on single track can be hidden.** A train with no arrival report is taken to have
  arrived once an opposing train is reported entering, if it could have by then. If it's in fact still
  in the section, the forecast doesn't show that. Never use a forecast to decide that a line is clear.
- **If spare carriages aren't named, a train that's still outside can be hidden.** A train with no
  report of its last arrival is taken to have arrived once the one that it forms is reported at the
  platform where it ends, if it could have by then. So name spare carriages whenever they're used.
- **A lost last arrival can still pass for spare carriages,** if the next train is reported at another
  platform, or before the first could have arrived. It no longer waits for the first, which is still
  forecast to come in, with others queued behind it. On single track, the reports may be refused.
- **A lost departure report can get the whole forecast refused** as a gridlock. On random railways,
  about 1 in 30,000 dropped reports did that.
- **A connection that's surely missed can be listed as unknown,** if the onward train's departure has
  no report. That's so even once it's at its next station, and the feeder has yet to set out.
- **A siding is assumed.** Carriages wait in one if the two trains use different platforms, if another
  train is reported at theirs, if the train that they'd form is cancelled, or if no other way is found
  for every train to finish. It always has room, and getting there takes no time or track. That search
  is limited, so in a very large tangle, or with more than 20 trains out of turn, it could assume a
  siding that isn't needed.
- **A tangle that's itself very large may be refused,** although it has a way out.
- **A late train can wait far longer than it needs to, and the answer can jump between calls.** On the
  large railway with turnarounds at platforms, a branch train that hasn't set out may lose 20 minutes
  or more while others use the line. Its time can move by as much, even as the forecast comes true.
- **Later trips aren't weighed.** Who goes first takes no account of delay that would pass through a
  turnaround. So a train can be made to give way although its next trip then loses more than was saved.
- **Only the next section's closure stops a connection being held.** Closures further down the line
  don't count, so a short hold can still run a train into one.
- **A train with a clear run can be late.** Each choice is made once, on the times known then, and a
  train keeps its place behind a feeder that might yet be in time. On crowded random railways, 2 or 3
  in 1,000 late trains could have kept their whole timetable without delaying anyone. Three trains and
  one incident are enough for a train to wait behind a jam and still leave without its feeder's
  passengers, until a later forecast has it leave on time.
- **A train can be kept outside a station for nothing.** Whether its lateness puts it in another's way
  is judged on the times known then, which later choices can change. That left such a wait in about 1
  in 1,000 forecasts for those railways.
- **A wait may not pay in hindsight.** Who goes first is a rule of thumb, and it doesn't always give
  the least total delay. Each change of order is weighed when it's made, and a later choice for other
  trains can take its gain away. That left a wait that didn't pay in 1 or 2 in 1,000 forecasts for
  those railways. Much more rarely, it left a wait unexplained, or lost a connection that was in reach.
- **Untangling the reports can cost a punctual train its turn.** The way out of a tangle is chosen only
  to avoid a gridlock, and the turn can't always be handed back. The train's wait is then unexplained,
  as it was 20 times in 120,000 forecasts for those railways. Three trains and one incident are enough
  to show a punctual express late for no reason. It can happen to a train that's queued on the same
  track as the tangle, even if it could have kept clear.
- **A wait that the known delay alone didn't call for can turn unexplained as it happens.** That's when
  a train was put back for what would have held it further on, or on times that later choices changed.
  It happened on about 2 in 1,000 days for those railways.
- **A cause that's traced through a connection can be longer than the allowed wait.** An origin that
  reaches a train by several routes is one cause, with the chain of the larger part. So a hold of
  120 s, and then 40 s behind another train that the same fault delayed, read as 160 s by way of the
  connection. The train isn't held for that long.

## What's proved and tested

**Proved,** of every forecast that's returned, against the timetable that you gave. The claims are on
`Railway.forecast`, and rules.stet spells them out. They're proved of the engine itself, and no check
of the finished forecast is run.

- **A cancelled train has no times and takes no blame.** It's listed in its place with its calls, and
  only the trains that you name are marked. Every connection from it or to it is missed. No overtake,
  link or origin names it, or an incident that holds only cancelled trains. Any train that it was to
  form is cancelled too, is named as having spare carriages or has a report.

The rest is proved with the cancelled trains taken out, along with their connections, turnarounds and
the incidents that hold them. So none of those counts as a reason to wait.

- **Nothing is left out.** Every train and call is listed, with its timetabled times. An arrival or
  departure lacks a time only if the train is known to have got that far, or to its last station. It's
  known by the train's own report, or by that of an opposing train which entered the single track
  behind it when it could have arrived. A last arrival is also known by the first report of the train
  that it forms, if that's at the same platform when it could have arrived, and that train isn't named
  for spare carriages. A time is marked as reported exactly if there's a report of it, and it's then a
  reported time.
- **Nothing is predicted early,** or faster than the train's minimum times. Only a train's coming to its
  first platform can be predicted before `now`. After an arrival with no time, the minimum run and stop
  count from the departure before it. A report is repeated even if it's early.
- **Opposing trains don't share a single track.** Of two opposing runs that have yet to end, one is
  over before the other begins, whatever reports are missing. Runs that are already over, or are taken
  to be, aren't covered.
- **Headways and platform gaps are kept** between any two trains that have both yet to enter the
  section or platform. Keeping behind a train that has already entered is only tested. That includes
  not being sent into a platform where one is standing now.
- **A train waits for its carriages.** It isn't predicted at its platform before the train that forms
  it has finished, or to leave before that one has arrived and had its minimum turn. That's unless it's
  named as having spare carriages, or is reported at its platform before they arrived. Where the first
  train's arrival or finish has no time, the wait for it is only tested.
- **No train waits without a reason.** Each predicted time is the timetabled one, `now`, the end of a
  minimum run or stop, the end of an incident there, a headway or platform gap after another train, or
  the moment that a connection's passengers are aboard or the train's carriages are ready. A train
  that's named for spare carriages doesn't wait for any. If a wait runs from an event that went by with
  no report, the proof allows that event any time up to `now`. That the wait was needed, or the best
  choice, isn't proved.
- **A connection is held only within its allowed wait.** It counts as a reason above only up to then,
  so a train that leaves later has another reason. A listed hold is within the allowed wait, and the
  train doesn't leave before it ends. Where both trains' times are known, it ends when the passengers
  are aboard, and a connection is listed as missed exactly if the train leaves too soon for them.
  The choice between listing it as made and as held is only tested.
- **No connection is promised on a guess.** Where the feeder's arrival has no time and the train has
  yet to leave, it's listed as made or held only if passengers would make it had the feeder come as
  late as the reports and its minimum times allow. It's listed as unknown only if they wouldn't. The
  report of a train that the feeder forms doesn't count for that. Whether it's listed as missed, and
  the length of a hold, then rest on an estimate. How such a connection is listed once the train has
  left isn't proved.
- **A delay is traced to a connection only if its passengers would be aboard within the allowed wait,**
  where the feeder's time is known. The time that's put down to the hold itself is within that wait. The
  cause that you see can be longer, as the last of the limits above explains.
- **Causes add up.** A delay is the expected time minus the scheduled one, or 0 if that's early. Its
  causes are each at least a second, and add up to exactly its length.

**It isn't proved that a forecast is returned.** That good timetables and reports are accepted, that a
call ends, and that every train finishes unless the reports show a gridlock are only tested. That a
lost arrival doesn't get the reports refused is tested only where an opposing train has since entered
the single track, or the train that it forms is at its platform. Indexes and overflow are checked at run
time, and so is that the engine's own order has no gridlock, and that the timetable can still be kept
without its cancelled trains. A failure there would be an error for that call, and not a wrong answer.

**Two rules that are only tested have known failures,** which are bugs 3 and 4 in REVIEWS.md:

- **A chain can have a false link.** It can say that a train followed one that it shares no track with.
- **A connection that's made can be listed as held,** when a wait for carriages has already made the
  train later than its allowed wait. The times are right.

**Only tested,** by examples and on random railways against a plain model: that a quiet day's forecast
is the timetable, that incidents stop trains, that a connection in reach is held, the list of
overtakes, and that chains of causes lead back to their origins. Drawn cases test which feeder a
reported wait is traced to, that later trains don't cost a feeder its connection, that no train is held
into a closure that outlasts its allowed wait, and that a short fault isn't blamed for a wait behind an
early train. That the later of two reports counts is tested by an example.

The other rules for turnarounds are only tested, in the same two ways: that no train is predicted into a
platform where carriages stand, that they go to a siding only when they have to, that reports can show
spare carriages or a lost last arrival, that the next train then waits for its minimum turn, and that
turnarounds never get reports refused. Examples test which turnarounds are refused, and that later trips
aren't weighed.

That cancelling trains gives the others exactly the forecast of a timetable without them is only tested,
in the same two ways. So is that a cancellation is refused only for the reasons above, and with the
right one. An example tests that an unknown name is refused.

That the causes are the right ones is only tested too. With complete reports, the model holds each
origin to its share of each delay, unexplained time and turnarounds included, to within rounding. A
punctual train's wait that turned out needless may go to any origin that had a part in that jam. Where
reports have gaps, it only limits the unexplained time that begins at each arrival or departure. Drawn
cases test that a wait which a train's known delay brought about keeps its causes as it's reported.

Who goes first is only tested, within the limits above: that a train is kept back or waits for later
ones only where that saves them more than it costs the train, where it waits and what that's blamed on,
that a train with a clear run isn't held behind a jam, that one is kept outside a station only if its
lateness alone is in the way, and that a tangle leaves alone the punctual trains that keep clear of it.

The Rust tests run a whole day on a large railway through the built library.
