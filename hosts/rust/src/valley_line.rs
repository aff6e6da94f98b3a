//! An imaginary railway: a double-track main line from Minato to Yamate, and a single-track branch
//! from there to Okuyu.

use stet_knockon::{
    Call, Connection, Section, Station, Timetable, Track, Train, Turnaround, Visit,
};

pub fn at(hours: i64, minutes: i64) -> i64 {
    hours * 3600 + minutes * 60
}

pub fn visit(train: &str, station: &str) -> Visit {
    Visit { train: train.into(), station: station.into(), earlier_visits: 0 }
}

pub fn timetable() -> Timetable {
    Timetable {
        stations: ["Minato", "Sakuradai", "Kawabe", "Yamate", "Tanigawa", "Okuyu"]
            .map(station)
            .into(),
        sections: vec![
            section("Minato", "Sakuradai", Track::Double, 120),
            section("Sakuradai", "Kawabe", Track::Double, 120),
            section("Kawabe", "Yamate", Track::Double, 120),
            section("Yamate", "Tanigawa", Track::Single, 60),
            section("Tanigawa", "Okuyu", Track::Single, 60),
        ],
        trains: trains(),
        connections: vec![
            connection("Local 101M", "Branch 501D"),
            connection("Branch 502D", "Local 104M"),
        ],
        turnarounds: vec![Turnaround {
            first: "Branch 502D".into(),
            next: "Branch 503D".into(),
            min_turn: 300,
        }],
    }
}

#[rustfmt::skip]
fn trains() -> Vec<Train> {
    vec![
        train("Local 101M", 1, &[
            ("Minato",    "2", at(7, 58), at(8, 0)),
            ("Sakuradai", "2", at(8, 6),  at(8, 7)),
            ("Kawabe",    "2", at(8, 13), at(8, 17)),
            ("Yamate",    "2", at(8, 25), at(8, 27)),
        ]),
        train("Express 1M", 3, &[
            ("Minato",    "1", at(8, 5),  at(8, 7)),
            ("Sakuradai", "1", at(8, 11), at(8, 11)),
            ("Kawabe",    "1", at(8, 15), at(8, 15)),
            ("Yamate",    "1", at(8, 20), at(8, 22)),
        ]),
        train("Branch 501D", 1, &[
            ("Yamate",    "3", at(8, 20), at(8, 28)),
            ("Tanigawa",  "1", at(8, 46), at(8, 48)),
            ("Okuyu",     "1", at(9, 5),  at(9, 7)),
        ]),
        train("Branch 502D", 1, &[
            ("Okuyu",     "1", at(8, 25), at(8, 28)),
            ("Tanigawa",  "2", at(8, 45), at(8, 47)),
            ("Yamate",    "3", at(9, 5),  at(9, 7)),
        ]),
        train("Branch 503D", 1, &[
            ("Yamate",    "3", at(9, 8),  at(9, 11)),
            ("Tanigawa",  "1", at(9, 29), at(9, 31)),
        ]),
        train("Local 104M", 1, &[
            ("Yamate",    "2", at(9, 0),  at(9, 7)),
            ("Kawabe",    "3", at(9, 15), at(9, 16)),
            ("Sakuradai", "3", at(9, 22), at(9, 23)),
        ]),
    ]
}

fn station(name: &str) -> Station {
    Station {
        name: name.into(),
        platforms: ["1", "2", "3"].map(String::from).into(),
        platform_gap: 60,
    }
}

fn section(from: &str, to: &str, track: Track, headway: i64) -> Section {
    Section { from: from.into(), to: to.into(), track, headway }
}

fn connection(feeder: &str, onward: &str) -> Connection {
    Connection {
        feeder: visit(feeder, "Yamate"),
        onward: visit(onward, "Yamate"),
        transfer: 120,
        max_wait: 300,
    }
}

/// Each row has a station, a platform, an arrival and a departure. Each run has 20 s to spare.
fn train(name: &str, priority: i64, rows: &[(&str, &str, i64, i64)]) -> Train {
    let calls =
        rows.iter().enumerate().map(|(index, &(station, platform, arrival, departure))| Call {
            station: station.into(),
            platform: platform.into(),
            is_passenger_stop: departure > arrival,
            arrival,
            departure,
            min_run: if index == 0 { 0 } else { arrival - rows[index - 1].3 - 20 },
            min_dwell: if departure > arrival { 30 } else { 0 },
        });
    Train { name: name.into(), priority, calls: calls.collect() }
}
