//! A small information desk. It asks what a door fault will do, and words the answer.

mod valley_line;

use stet_knockon::{
    Cause, Effect, Event, Forecast, Incident, KnockOn, Origin, Outcome, Railway, Reason, Report,
    Side, Situation,
};
use valley_line::{at, visit};

fn main() -> Result<(), Box<dyn std::error::Error>> {
    let timetable = valley_line::timetable();
    let railway = Railway::new(&timetable)?;

    let event = |train, station, side| Event { visit: visit(train, station), side };
    let forecast = railway.forecast(&Situation {
        now: at(8, 8),
        reports: vec![
            Report { event: event("Local 101M", "Sakuradai", Side::Arrival), time: at(8, 6) },
            Report { event: event("Express 1M", "Minato", Side::Departure), time: at(8, 7) },
        ],
        incidents: vec![Incident {
            name: "a door fault on Local 101M".into(),
            effect: Effect::Holds {
                event: event("Local 101M", "Sakuradai", Side::Departure),
                until: at(8, 15),
            },
        }],
        spare_carriages: vec![],
        cancelled: vec![],
    })?;

    print_final_arrivals(&forecast);

    println!();
    for overtake in forecast.overtakes.iter().filter(|overtake| !overtake.is_timetabled) {
        let (passing, passed) = (&overtake.passing, &overtake.passed);
        println!("{} will now overtake {} at {}.", passing.train, passed.train, passed.station);
    }
    for (connection, outcome) in timetable.connections.iter().zip(&forecast.connections) {
        let (feeder, onward) = (&connection.feeder.train, &connection.onward.train);
        match outcome {
            Outcome::Held(seconds) => println!("{onward} is held {seconds} s for {feeder}."),
            Outcome::Missed => println!("{onward} won't wait for {feeder}."),
            Outcome::Made | Outcome::Unknown => {}
        }
    }
    Ok(())
}

fn print_final_arrivals(forecast: &Forecast) {
    for train in &forecast.trains {
        let Some(call) = train.calls.last() else { continue };
        let Some(arrival) = &call.arrival else { continue };
        let lateness =
            if arrival.delay == 0 { "on time".into() } else { format!("{} s late", arrival.delay) };
        println!(
            "{} reaches {} at {}, {lateness}",
            train.name,
            call.station,
            clock(arrival.expected)
        );

        for cause in &arrival.causes {
            println!(
                "  {} s from {}",
                cause.seconds,
                describe_origin(&forecast.origins[cause.origin])
            );
            for link in chain(forecast, cause) {
                println!("    then {}", describe_knock_on(link));
            }
        }
    }
}

/// A cause's knock-ons, starting with the one nearest its origin.
fn chain<'a>(forecast: &'a Forecast, cause: &Cause) -> Vec<&'a KnockOn> {
    let link = |position: Option<usize>| position.map(|index| &forecast.knock_ons[index]);
    let mut links: Vec<_> =
        std::iter::successors(link(cause.last_knock_on), |last| link(last.previous)).collect();
    links.reverse();
    links
}

fn describe_origin(origin: &Origin) -> String {
    match origin {
        Origin::Incident(name) => name.clone(),
        Origin::Unexplained(event) => {
            format!("time lost by {} at {}", event.visit.train, event.visit.station)
        }
    }
}

fn describe_knock_on(link: &KnockOn) -> String {
    let (waiting, other) = (&link.waiting.visit, &link.other_train);
    let reason = match link.reason {
        Reason::Following => format!("follows {other}"),
        Reason::SingleTrack => format!("waits for {other} to clear the single track"),
        Reason::Platform => format!("waits for {other} to clear the platform"),
        Reason::Connection => format!("waits for passengers from {other}"),
        Reason::LostTurn => format!("has to let {other} go first"),
        Reason::Turnaround => format!("waits for the carriages of {other}"),
    };
    format!("at {}, {} {reason}", waiting.station, waiting.train)
}

fn clock(time: i64) -> String {
    format!("{:02}:{:02}:{:02}", time / 3600, time / 60 % 60, time % 60)
}
