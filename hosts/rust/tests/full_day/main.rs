//! Forecasts a whole day on a large railway, through the built library. With `--nocapture`, it
//! prints how long each forecast took.

mod region;

use std::time::Instant;
use stet_knockon::{
    Effect, Event, Forecast, Incident, Origin, Railway, Report, Side, Situation, Timetable, Timing,
    Visit,
};

fn timings(forecast: &Forecast) -> impl Iterator<Item = (Event, &Timing)> {
    forecast.trains.iter().flat_map(|train| {
        train.calls.iter().flat_map(move |call| {
            [(Side::Arrival, &call.arrival), (Side::Departure, &call.departure)]
                .into_iter()
                .filter_map(move |(side, timing)| {
                    let visit = Visit {
                        train: train.name.clone(),
                        station: call.station.clone(),
                        earlier_visits: 0,
                    };
                    Some((Event { visit, side }, timing.as_ref()?))
                })
        })
    })
}

fn total_delay(forecast: &Forecast) -> i64 {
    timings(forecast).map(|(_, timing)| timing.delay).sum()
}

/// The library checks its own answer against the rules, so a call that returns has kept them.
fn forecast(title: &str, railway: &Railway, situation: &Situation) -> Forecast {
    let start = Instant::now();
    let forecast = railway.forecast(situation).unwrap();
    let (time, delay, links) = (start.elapsed(), total_delay(&forecast), forecast.knock_ons.len());
    println!("{title}, at {}: {time:.0?}, {delay} s of delay, {links} knock-ons", situation.now);
    forecast
}

/// Forecasts from the start of the day, and then again from reports of that forecast coming true.
fn play_day(title: &str, timetable: &Timetable, incidents: Vec<Incident>) -> i64 {
    let railway = Railway::new(timetable).unwrap();
    let mut situation = Situation { now: 0, reports: vec![], incidents };
    let first = forecast(title, &railway, &situation);
    for (_, timing) in timings(&first) {
        assert!(timing.causes.iter().all(|cause| matches!(cause.origin, Origin::Incident(_))));
    }

    for now in (8 * 3600..24 * 3600).step_by(5000) {
        situation.now = now;
        situation.reports = timings(&first)
            .filter(|(_, timing)| timing.expected <= now)
            .map(|(event, timing)| Report { event, time: timing.expected })
            .collect();
        forecast(title, &railway, &situation);
    }
    total_delay(&first)
}

/// Faults of up to `longest` seconds, scattered over the trains and their routes.
fn faults(timetable: &Timetable, count: usize, longest: usize) -> Vec<Incident> {
    let fault = |number: usize| {
        let train = &timetable.trains[number * 7919 % timetable.trains.len()];
        let call = &train.calls[number * 31 % train.calls.len()];
        let visit =
            Visit { train: train.name.clone(), station: call.station.clone(), earlier_visits: 0 };
        let until = call.departure + (number * 104_729 % longest) as i64;
        Incident {
            name: format!("fault {number}"),
            effect: Effect::Holds { event: Event { visit, side: Side::Departure }, until },
        }
    };
    (0..count).map(fault).collect()
}

#[test]
fn a_quiet_day_has_no_delay() {
    let timetable = region::timetable();
    let calls: usize = timetable.trains.iter().map(|train| train.calls.len()).sum();
    println!(
        "{} trains, {calls} calls, {} connections",
        timetable.trains.len(),
        timetable.connections.len()
    );
    assert_eq!(play_day("quiet", &timetable, vec![]), 0);
}

#[test]
fn a_day_of_small_faults() {
    let timetable = region::timetable();
    assert!(play_day("small faults", &timetable, faults(&timetable, 300, 600)) > 0);
}

#[test]
fn a_day_of_breakdowns() {
    let timetable = region::timetable();
    assert!(play_day("breakdowns", &timetable, faults(&timetable, 300, 7200)) > 0);
}

#[test]
fn a_storm_closes_every_tenth_section_for_three_hours() {
    let timetable = region::timetable();
    let closures = timetable.sections.iter().step_by(10).map(|section| Incident {
        name: format!("wind at {}", section.from),
        effect: Effect::Closes {
            from: section.from.clone(),
            to: section.to.clone(),
            since: 8 * 3600,
            until: 11 * 3600,
        },
    });
    assert!(play_day("storm", &timetable, closures.collect()) > 0);
}
