//! Forecasts a whole day on a large railway, through the built library. With `--nocapture`, it
//! prints how long each forecast took.

mod region;

use region::Berth;
use std::time::Instant;
use stet_knockon::stet::Error;
use stet_knockon::{
    BadSituation, Effect, Event, Forecast, Incident, Origin, Railway, Report, Side, Situation,
    Timetable, Timing, Train, Visit,
};

fn timings(forecast: &Forecast) -> impl Iterator<Item = (Event, &Timing)> {
    forecast.trains.iter().flat_map(|train| {
        train.calls.iter().flat_map(move |call| {
            [(Side::Arrival, &call.arrival), (Side::Departure, &call.departure)]
                .into_iter()
                .filter_map(move |(side, timing)| {
                    let visit = Visit {
                        train: train.name.clone(),
                        station: call.station.clone(),
                        earlier_visits: 0,
                    };
                    Some((Event { visit, side }, timing.as_ref()?))
                })
        })
    })
}

fn unreported(now: i64, incidents: Vec<Incident>) -> Situation {
    Situation { now, reports: vec![], incidents, spare_carriages: vec![], cancelled: vec![] }
}

/// The reports of a forecast that has come true so far.
fn reports_until(forecast: &Forecast, now: i64) -> Vec<Report> {
    timings(forecast)
        .filter(|(_, timing)| timing.expected <= now)
        .map(|(event, timing)| Report { event, time: timing.expected })
        .collect()
}

fn total_delay(forecast: &Forecast) -> i64 {
    timings(forecast).map(|(_, timing)| timing.delay).sum()
}

/// The rules are proved of every forecast that's returned, so this tests that one is.
fn forecast(title: &str, railway: &Railway, situation: &Situation) -> Forecast {
    let start = Instant::now();
    let forecast = railway.forecast(situation).unwrap();
    let (time, delay) = (start.elapsed(), total_delay(&forecast));
    let causes: usize = timings(&forecast).map(|(_, timing)| timing.causes.len()).sum();
    println!("{title}, at {}: {time:.1?}, {delay} s of delay, {causes} causes", situation.now);
    forecast
}

/// Forecasts from the start of the day, and then again from reports of that forecast coming true.
fn play_day(title: &str, timetable: &Timetable, incidents: Vec<Incident>) -> i64 {
    let railway = Railway::new(timetable).unwrap();
    let mut situation = unreported(0, incidents);
    let first = forecast(title, &railway, &situation);
    assert!(first.origins.iter().all(|origin| matches!(origin, Origin::Incident(_))));

    for now in (8 * 3600..24 * 3600).step_by(5000) {
        situation.now = now;
        situation.reports = reports_until(&first, now);
        forecast(title, &railway, &situation);
    }
    total_delay(&first)
}

/// Faults of up to `longest` seconds, scattered over the trains and their routes.
fn faults(timetable: &Timetable, count: usize, longest: usize) -> Vec<Incident> {
    let fault = |number: usize| {
        let train = &timetable.trains[number * 7919 % timetable.trains.len()];
        let call = &train.calls[number * 31 % train.calls.len()];
        let visit =
            Visit { train: train.name.clone(), station: call.station.clone(), earlier_visits: 0 };
        let until = call.departure + (number * 104_729 % longest) as i64;
        Incident {
            name: format!("fault {number}"),
            effect: Effect::Holds { event: Event { visit, side: Side::Departure }, until },
        }
    };
    (0..count).map(fault).collect()
}

#[test]
fn a_quiet_day_has_no_delay() {
    let timetable = region::timetable();
    let calls: usize = timetable.trains.iter().map(|train| train.calls.len()).sum();
    println!(
        "{} trains, {calls} calls, {} connections",
        timetable.trains.len(),
        timetable.connections.len()
    );
    assert_eq!(play_day("quiet", &timetable, vec![]), 0);
}

#[test]
fn a_day_of_small_faults() {
    let timetable = region::timetable();
    assert!(play_day("small faults", &timetable, faults(&timetable, 300, 600)) > 0);
}

#[test]
fn a_day_of_breakdowns() {
    let timetable = region::timetable();
    assert!(play_day("breakdowns", &timetable, faults(&timetable, 300, 7200)) > 0);
}

fn play_with_turnarounds(berth: Berth) {
    let timetable = region::with_turnarounds(berth);
    let title = format!("{} turnarounds, by {berth:?}", timetable.turnarounds.len());
    assert_eq!(play_day(&title, &timetable, vec![]), 0);
    assert!(play_day(&title, &timetable, faults(&timetable, 300, 7200)) > 0);
}

#[test]
fn a_day_of_breakdowns_with_turnarounds_by_sidings() {
    play_with_turnarounds(Berth::Siding);
}

#[test]
fn a_day_of_breakdowns_with_turnarounds_at_platforms() {
    play_with_turnarounds(Berth::Platform);
}

#[test]
fn reports_that_ignore_the_turnarounds_are_accepted() {
    let timetable = region::with_turnarounds(Berth::Platform);
    let mut situation = unreported(0, faults(&timetable, 300, 7200));
    let unjoined = Railway::new(&Timetable { turnarounds: vec![], ..timetable.clone() }).unwrap();
    let day = unjoined.forecast(&situation).unwrap();

    situation.now = 14 * 3600;
    situation.reports = reports_until(&day, situation.now);
    forecast("turnarounds ignored", &Railway::new(&timetable).unwrap(), &situation);
}

/// Closes every tenth section from 08:00 to 11:00.
fn storm(timetable: &Timetable) -> Vec<Incident> {
    let closures = timetable.sections.iter().step_by(10).map(|section| Incident {
        name: format!("wind at {}", section.from),
        effect: Effect::Closes {
            from: section.from.clone(),
            to: section.to.clone(),
            since: 8 * 3600,
            until: 11 * 3600,
        },
    });
    closures.collect()
}

#[test]
fn a_storm_closes_every_tenth_section_for_three_hours() {
    let timetable = region::timetable();
    assert!(play_day("storm", &timetable, storm(&timetable)) > 0);
}

#[test]
fn cancelling_the_trains_that_were_due_out_in_the_storm_saves_delay() {
    let timetable = region::with_turnarounds(Berth::Platform);
    let railway = Railway::new(&timetable).unwrap();
    let mut situation = unreported(0, storm(&timetable));
    let all_running = forecast("storm, with turnarounds", &railway, &situation);

    let is_due_out = |train: &Train| (8 * 3600..11 * 3600).contains(&train.calls[0].departure);
    let due_out = timetable.trains.iter().filter(|train| is_due_out(train));
    situation.cancelled = due_out.map(|train| train.name.clone()).collect();
    situation.spare_carriages = (timetable.turnarounds.iter())
        .filter(|turnaround| situation.cancelled.contains(&turnaround.first))
        .map(|turnaround| turnaround.next.clone())
        .collect();
    let title = format!("storm, with {} cancelled", situation.cancelled.len());
    let thinned = forecast(&title, &railway, &situation);
    assert!(total_delay(&thinned) < total_delay(&all_running));
    assert!((thinned.trains.iter().map(|train| train.is_cancelled))
        .eq(timetable.trains.iter().map(is_due_out)));
}

#[test]
fn any_number_of_trains_can_be_cancelled_on_a_quiet_day() {
    let timetable = region::timetable();
    let railway = Railway::new(&timetable).unwrap();
    for one_in in [timetable.trains.len(), 3, 1] {
        let mut situation = unreported(0, vec![]);
        situation.cancelled =
            timetable.trains.iter().step_by(one_in).map(|train| train.name.clone()).collect();
        let title = format!("quiet, with {} cancelled", situation.cancelled.len());
        assert_eq!(total_delay(&forecast(&title, &railway, &situation)), 0);
    }
}

/// Real reports are all a few seconds off, so nearly every one is the origin of a small delay.
#[test]
fn every_report_is_a_little_late() {
    let timetable = region::timetable();
    let railway = Railway::new(&timetable).unwrap();
    let mut situation = unreported(0, faults(&timetable, 300, 7200));
    let first = railway.forecast(&situation).unwrap();

    situation.now = 22 * 3600;
    situation.incidents.clear();
    situation.reports = timings(&first)
        .map(|(event, timing)| {
            let lag = timing.expected % 7 + 7 * i64::from(event.side == Side::Departure);
            Report { event, time: timing.expected + lag }
        })
        .filter(|report| report.time <= situation.now)
        .collect();
    forecast("ragged reports", &railway, &situation);
}

/// A branch train's reports stop when it leaves one halt, though opposing trains have come since.
#[test]
fn a_lost_arrival_off_single_track_does_not_stop_the_forecast() {
    let railway = Railway::new(&region::timetable()).unwrap();
    let mut situation = unreported(0, vec![]);
    let first = railway.forecast(&situation).unwrap();

    let silent = "M3 branch down 36180";
    let last_heard = timings(&first)
        .filter(|(event, _)| event.visit.train == silent && event.side == Side::Departure)
        .nth(2)
        .map(|(_, timing)| timing.expected)
        .unwrap();
    situation.now = last_heard + 3600;
    situation.reports = timings(&first)
        .filter(|(event, timing)| {
            timing.expected <= if event.visit.train == silent { last_heard } else { situation.now }
        })
        .map(|(event, timing)| Report { event, time: timing.expected })
        .collect();
    let second = forecast("lost arrival", &railway, &situation);
    let calls = &second.trains.iter().find(|train| train.name == silent).unwrap().calls;
    assert!(calls[3].arrival.is_none());
    assert!(calls[3].departure.as_ref().unwrap().expected >= situation.now);
}

/// A branch train's last call goes unreported, and the train that it forms is at the platform.
#[test]
fn a_lost_arrival_at_a_terminus_does_not_stop_the_forecast() {
    let railway = Railway::new(&region::with_turnarounds(Berth::Platform)).unwrap();
    let mut situation = unreported(0, vec![]);
    let first = railway.forecast(&situation).unwrap();

    situation.now = 61_380;
    situation.reports = reports_until(&first, situation.now);
    situation.reports.retain(|Report { event: Event { visit, .. }, .. }| {
        visit.train != "M57 branch down 57780" || visit.station != "M57-10"
    });
    assert_eq!(total_delay(&forecast("lost last call", &railway, &situation)), 0);
}

/// The branch's trains then tie for its single track, and neither direction may always lose.
#[test]
fn a_branch_train_that_has_not_set_out_gets_away_within_the_half_hour() {
    let railway = Railway::new(&region::with_turnarounds(Berth::Platform)).unwrap();
    let first = railway.forecast(&unreported(0, vec![])).unwrap();
    for (silent, now) in [("M9 branch up 62580", 63_280), ("M12 branch down 51780", 52_380)] {
        let mut situation = unreported(now, vec![]);
        situation.reports = reports_until(&first, now);
        situation.reports.retain(|report| report.event.visit.train != silent);
        let second = forecast("silent train", &railway, &situation);
        let calls = &second.trains.iter().find(|train| train.name == silent).unwrap().calls;
        assert!(calls[0].departure.as_ref().unwrap().expected < now + 1800);
    }
}

#[test]
fn nothing_has_run_all_day() {
    let railway = Railway::new(&region::timetable()).unwrap();
    let situation = unreported(24 * 3600, vec![]);
    assert!(total_delay(&forecast("nothing has run", &railway, &situation)) > 0);
}

#[test]
fn the_last_second_of_the_clock_does_not_overflow() {
    let railway = Railway::new(&region::timetable()).unwrap();
    let situation = unreported(u32::MAX.into(), vec![]);
    assert!(total_delay(&forecast("end of the clock", &railway, &situation)) > 0);
}

#[test]
fn a_real_gridlock_is_refused_while_other_trains_are_running() {
    let timetable = region::timetable();
    let railway = Railway::new(&timetable).unwrap();
    let mut situation = unreported(0, vec![]);
    let first = railway.forecast(&situation).unwrap();

    // One train is still at a halt, and an opposing one has been let into the section before it.
    let stopped = "M3 branch down 36180";
    situation.reports = timings(&first)
        .filter(|(event, timing)| {
            timing.expected <= if event.visit.train == stopped { 37_380 } else { 37_500 }
        })
        .map(|(event, timing)| Report { event, time: timing.expected })
        .collect();
    situation.now = 37_760;
    let visit =
        Visit { train: "M3 branch up 36180".into(), station: "M3-5".into(), earlier_visits: 0 };
    situation.reports.push(Report { event: Event { visit, side: Side::Departure }, time: 37_740 });
    let start = Instant::now();
    let result = railway.forecast(&situation);
    println!("gridlock: {:.0?}", start.elapsed());
    assert!(matches!(result, Err(Error::Failed(BadSituation::Gridlock(_)))));
}

/// Q is so late that P and R have left C ahead of it, and it has to wait outside until P is back.
#[test]
fn a_tangle_on_another_line_leaves_the_large_railway_on_time() {
    let punctual = Railway::new(&region::timetable()).unwrap().forecast(&unreported(0, vec![]));
    for now in [21_600, 25_680, 50_000] {
        let start = now - 1400;
        let mut timetable = region::timetable();
        region::add_short_line(&mut timetable, start);

        let mut situation = unreported(now, vec![]);
        situation.reports = reports_until(punctual.as_ref().unwrap(), now);
        for (train, station, left) in [("P", "C", 930), ("Q", "D", 1300), ("R", "C", 1320)] {
            let visit = Visit { train: train.into(), station: station.into(), earlier_visits: 0 };
            let event = Event { visit, side: Side::Departure };
            situation.reports.push(Report { event, time: start + left });
        }

        let mut tangled = forecast("tangle", &Railway::new(&timetable).unwrap(), &situation);
        tangled.trains.retain(|train| !["P", "Q", "R"].contains(&train.name.as_str()));
        assert_eq!(total_delay(&tangled), 0);
    }
}

/// Every train that's running is out of turn, ahead of a whole morning's trains.
fn leave_out_the_morning(timetable: &Timetable) {
    let railway = Railway::new(timetable).unwrap();
    let mut situation = unreported(0, vec![]);
    let mut first = railway.forecast(&situation).unwrap();
    first.trains.retain(|train| train.calls[0].arrival.as_ref().unwrap().scheduled >= 12 * 3600);

    situation.now = 15 * 3600;
    situation.reports = reports_until(&first, situation.now);
    assert!(total_delay(&forecast("no morning trains", &railway, &situation)) > 0);
}

#[test]
fn the_morning_trains_never_set_out() {
    leave_out_the_morning(&region::timetable());
}

/// Far too many trains are out of turn to search at length for a way with fewer sidings.
#[test]
fn the_morning_trains_never_set_out_with_turnarounds_at_platforms() {
    leave_out_the_morning(&region::with_turnarounds(Berth::Platform));
}
