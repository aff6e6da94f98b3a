//! The demo's answer, and how refusals reach a Rust caller.

#[path = "../src/valley_line.rs"]
mod valley_line;

use std::process::Command;
use stet_knockon::stet::Error;
use stet_knockon::{
    BadSituation, BadTimetable, CancellationFault, Event, Outcome, Railway, Report, Side, Situation,
};
use valley_line::{at, timetable, visit};

#[test]
fn the_demo_traces_a_delay_to_a_door_fault_an_hour_earlier() {
    let output = Command::new(env!("CARGO_BIN_EXE_delay_desk")).output().unwrap();
    assert!(output.status.success());
    assert_eq!(String::from_utf8(output.stdout).unwrap(), include_str!("demo.txt"));
}

#[test]
fn a_bad_timetable_is_refused_with_the_place_of_the_fault() {
    let mut bad = timetable();
    bad.trains[0].calls[1].platform = "9".into();
    let Err(Error::Failed(problem)) = Railway::new(&bad) else { panic!("it wasn't refused") };
    assert_eq!(problem, BadTimetable::UnknownPlatform(visit("Local 101M", "Sakuradai")));
}

#[test]
fn a_number_out_of_range_is_rejected() {
    let mut bad = timetable();
    bad.sections[0].headway = 0;
    assert!(matches!(Railway::new(&bad), Err(Error::Call(_))));
}

#[test]
fn a_railway_is_still_usable_after_a_bad_report() {
    let railway = Railway::new(&timetable()).unwrap();
    let event = Event { visit: visit("Local 101M", "Minato"), side: Side::Departure };
    let mut situation = Situation {
        now: at(8, 0),
        reports: vec![Report { event: event.clone(), time: at(8, 1) }],
        incidents: vec![],
        spare_carriages: vec![],
        cancelled: vec![],
    };
    let Err(Error::Failed(problem)) = railway.forecast(&situation) else {
        panic!("it wasn't refused")
    };
    assert_eq!(problem, BadSituation::ReportAfterNow(event));

    situation.now = at(8, 1);
    let forecast = railway.forecast(&situation).unwrap();
    assert_eq!(forecast.trains[0].calls[1].arrival.as_ref().unwrap().delay, 40);
}

#[test]
fn a_train_that_forms_another_is_cancelled_once_that_has_spare_carriages() {
    let railway = Railway::new(&timetable()).unwrap();
    let mut situation = Situation {
        now: at(7, 0),
        reports: vec![],
        incidents: vec![],
        spare_carriages: vec![],
        cancelled: vec!["Branch 502D".into()],
    };
    let Err(Error::Failed(problem)) = railway.forecast(&situation) else {
        panic!("it wasn't refused")
    };
    let fault = CancellationFault::Forms("Branch 503D".into());
    assert_eq!(problem, BadSituation::CannotCancel { train: "Branch 502D".into(), fault });

    situation.spare_carriages.push("Branch 503D".into());
    let forecast = railway.forecast(&situation).unwrap();
    assert!(forecast.trains[3].is_cancelled);
    assert_eq!(forecast.connections, [Outcome::Made, Outcome::Missed]);
}
