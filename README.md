# knockon

A library for Rust that predicts how a train delay spreads. It runs a late railway forward through
single tracks, overtaking stops and held connections. It returns every arrival and departure, with
the incidents behind each delay and the chain of trains that passed them on.

## Try it

    stet release knockon.stet --lib rust -o dist/rust
    cargo run --offline --quiet --manifest-path hosts/rust/Cargo.toml

The demo reports a door fault at 08:07. Part of what it prints is:

    Local 104M reaches Sakuradai at 09:23:00, 60 s late
      60 s from a door fault on Local 101M
        then at Yamate, Branch 501D waits for passengers from Local 101M
        then at Tanigawa, Branch 502D waits for Branch 501D to clear the single track
        then at Yamate, Local 104M waits for passengers from Branch 502D

    Express 1M will now overtake Local 101M at Sakuradai.

## Call it

Add `stet_knockon = { path = "dist/rust" }` to your dependencies, and start from
hosts/rust/src/main.rs. There are two calls:

- `Railway::new(&timetable)` checks a day's stations, platforms, sections, trains and connections.
- `railway.forecast(&situation)` takes the time now, the day's position reports so far and the
  incidents. It keeps nothing between calls, so call it again whenever those change.

Times are whole seconds, on a clock of your choice. The types are described in timetable.stet,
situation.stet and forecast.stet, and by `cargo doc`. NOTES.md says how trains are dispatched and
delays are blamed.

A train that's reported leaving after its feeder arrived is taken to have waited for it, until it left
or the transfer time ran out. If it left at or before the feeder's arrival, or the feeder was too late
for the allowed wait, it isn't taken to have waited, and that time may be unexplained.

A day of 2,600 trains and 52,000 calls takes about 50 ms to forecast, or 150 ms when it's badly
disrupted. The worst that we measured were 1 s and 700 MB when nearly every report was the origin of
a delay, 1 s when a whole morning's trains had never set out, and 2 s to refuse a gridlock.

## What's proved, checked and tested

**Proved,** of every forecast that's returned:
- A delay is the expected time minus the scheduled one, or 0 if that's early. Its causes are each at
  least a second, and add up to exactly its length. That they're the right causes is only tested.

**Checked on every call.** A forecast that broke one of these would be an error and not an answer,
and it's proved that none is returned without passing:
- No departure is predicted before its timetabled time.
- No two runs that have yet to end are on one single-track section at once in opposite directions.
- No connection is listed as held for longer than its allowed wait.

The function that decides a hold is also proved to allow one exactly when the passengers would be
aboard within the allowed wait. That trains are held for no longer than it says is only tested.

**Only tested,** by examples and on random railways against a plain model: headways, platform gaps,
minimum times, incidents, the list of overtakes, that no train waits without a reason, that chains of
causes lead back to their origins, and that every train finishes unless the reports show a gridlock.
Which feeder a reported wait is traced to is tested on drawn cases.

Who goes first is a rule of thumb, and it doesn't always give the least total delay. That a train
waits for later ones only where that saves them more than it costs the train is only tested. Each
change of order is weighed when it's made. In hindsight, about 3 in 1,000 forecasts for crowded random
railways still had a wait that didn't pay, and NOTES.md says why.

The Rust tests run a whole day on a large railway through the built library.
