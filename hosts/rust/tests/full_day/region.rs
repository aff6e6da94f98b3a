//! A whole day on a large railway. Its double-track main line has a local and an express each way
//! every ten minutes, and every third station is a junction where the expresses overtake. From each
//! junction, a single-track branch has a train each way every twenty minutes.

use stet_knockon::{
    Call, Connection, Section, Station, Timetable, Track, Train, Turnaround, Visit,
};

const MAIN_SECTIONS: usize = 60;
const BRANCH_SECTIONS: usize = 10;
const FIRST_TRAIN: i64 = 5 * 3600;
const LAST_TRAIN: i64 = 24 * 3600;

pub fn timetable() -> Timetable {
    let mut timetable = Timetable {
        stations: vec![],
        sections: vec![],
        trains: vec![],
        connections: vec![],
        turnarounds: vec![],
    };
    let main: Vec<_> = (0..=MAIN_SECTIONS).map(|index| format!("M{index}")).collect();
    add_tracks(&mut timetable, &main, Track::Double, 120);
    timetable.stations.push(station(&main[0]));
    for (direction, stations) in both_ways(&main) {
        for start in (FIRST_TRAIN..LAST_TRAIN).step_by(600) {
            timetable.trains.push(local(direction, &stations, start));
            timetable.trains.push(express(direction, &stations, start + 180));
        }
    }

    for junction in main[1..MAIN_SECTIONS].iter().skip(2).step_by(3) {
        let mut branch = vec![junction.clone()];
        branch.extend((1..=BRANCH_SECTIONS).map(|index| format!("{junction}-{index}")));
        add_tracks(&mut timetable, &branch, Track::Single, 45);
        for (direction, stations) in both_ways(&branch) {
            for start in (FIRST_TRAIN..LAST_TRAIN).step_by(1200) {
                timetable.trains.push(branch_train(junction, direction, &stations, start + 180));
            }
        }
    }

    timetable.connections = connections(&timetable.trains);
    timetable
}

/// Where carriages wait between their trains.
#[derive(Clone, Copy, Debug, PartialEq)]
pub enum Berth {
    Siding,
    /// Expresses still use a siding, having no time to turn before the next comes in.
    Platform,
}

/// The same day, with each train forming the next of its kind to go back.
pub fn with_turnarounds(berth: Berth) -> Timetable {
    let mut timetable = timetable();
    let trains = &mut timetable.trains;
    let kind = |train: &Train| train.name.split(' ').next().unwrap().to_string();
    if berth == Berth::Platform {
        // A local has to be gone before the next comes in.
        for local in trains.iter_mut().filter(|train| kind(train) == "local") {
            local.calls[0].arrival += 300;
            local.calls[MAIN_SECTIONS].departure -= 300;
        }
    }

    for first in 0..trains.len() {
        let end = trains[first].calls.last().unwrap();
        let Some(next) = trains.iter().position(|train| {
            let start = &train.calls[0];
            start.station == end.station
                && start.arrival >= end.departure + 60
                && kind(train) == kind(&trains[first])
        }) else {
            continue;
        };

        if berth == Berth::Platform && kind(&trains[first]) != "express" {
            trains[next].calls[0].platform = end.platform.clone();
        }
        timetable.turnarounds.push(Turnaround {
            first: trains[first].name.clone(),
            next: trains[next].name.clone(),
            min_turn: 300,
        });
    }
    timetable
}

/// Adds a line of its own with three trains, which are timetabled from `start` on. The track is single
/// from A to C, and P turns back at A.
pub fn add_short_line(timetable: &mut Timetable, start: i64) {
    let stations = |names: &str| names.chars().map(String::from).collect::<Vec<_>>();
    timetable.stations.push(station("A"));
    add_tracks(timetable, &stations("ABC"), Track::Single, 60);
    add_tracks(timetable, &stations("CD"), Track::Double, 60);
    for (name, route, due) in [("P", "CBABC", 900), ("Q", "DCBA", 0), ("R", "CB", 1290)] {
        let stop = |_| ("halt".into(), 30);
        timetable.trains.push(train(name.into(), &stations(route), start + due, 300, stop));
    }
}

fn both_ways(stations: &[String]) -> [(&'static str, Vec<String>); 2] {
    [("down", stations.to_vec()), ("up", stations.iter().rev().cloned().collect())]
}

fn station(name: &str) -> Station {
    let platforms = ["down", "up", "down loop", "up loop", "down branch", "up branch", "halt"];
    Station { name: name.into(), platforms: platforms.map(String::from).into(), platform_gap: 60 }
}

/// Adds a line and its stations, apart from the first.
fn add_tracks(timetable: &mut Timetable, stations: &[String], track: Track, headway: i64) {
    for pair in stations.windows(2) {
        timetable.stations.push(station(&pair[1]));
        timetable.sections.push(Section {
            from: pair[0].clone(),
            to: pair[1].clone(),
            track,
            headway,
        });
    }
}

/// `stop` gives the platform and the dwell at each station, by its position on the route.
fn train(
    name: String,
    stations: &[String],
    start: i64,
    run: i64,
    stop: impl Fn(usize) -> (String, i64),
) -> Train {
    let mut arrival = start;
    let calls = stations.iter().enumerate().map(|(index, station)| {
        let (platform, dwell) = stop(index);
        let call = Call {
            station: station.clone(),
            platform,
            is_passenger_stop: dwell > 0,
            arrival,
            departure: arrival + dwell,
            min_run: run - run / 20,
            min_dwell: dwell.min(25),
        };
        arrival += dwell + run;
        call
    });
    Train { name, priority: 1, calls: calls.collect() }
}

fn local(direction: &str, stations: &[String], start: i64) -> Train {
    train(format!("local {direction} {start}"), stations, start, 180, |index| match index % 3 {
        0 => (format!("{direction} loop"), 360),
        _ => (direction.into(), 30),
    })
}

fn express(direction: &str, stations: &[String], start: i64) -> Train {
    let name = format!("express {direction} {start}");
    Train { priority: 3, ..train(name, stations, start, 120, |_| (direction.into(), 0)) }
}

/// Trains cross at every second station, and share one platform at the others.
fn branch_train(junction: &str, direction: &str, stations: &[String], start: i64) -> Train {
    train(format!("{junction} branch {direction} {start}"), stations, start, 240, |index| {
        let is_halt = index % 2 == 0 && 0 < index && index < BRANCH_SECTIONS;
        (if is_halt { "halt".into() } else { format!("{direction} branch") }, 60)
    })
}

/// Each branch train connects with the locals that are at its junction at the same time.
fn connections(trains: &[Train]) -> Vec<Connection> {
    let mut connections = vec![];
    for branch in trains.iter().filter(|train| train.name.contains("branch")) {
        let is_outbound = branch.name.contains("down");
        let here = &branch.calls[if is_outbound { 0 } else { BRANCH_SECTIONS }];
        let visit = |train: &Train| Visit {
            train: train.name.clone(),
            station: here.station.clone(),
            earlier_visits: 0,
        };
        for local in trains.iter().filter(|train| train.name.starts_with("local")) {
            if local
                .calls
                .iter()
                .any(|call| call.arrival == here.arrival - 180 && call.station == here.station)
            {
                let (feeder, onward) = if is_outbound { (local, branch) } else { (branch, local) };
                connections.push(Connection {
                    feeder: visit(feeder),
                    onward: visit(onward),
                    transfer: 120,
                    max_wait: 240,
                });
            }
        }
    }
    connections
}
