use stet_knockon::*;

fn main() -> Result<(), Box<dyn std::error::Error>> {
    let station = |name: &str| Station {
        name: name.into(),
        platforms: vec!["1".into(), "2".into()],
        platform_gap: 30,
    };
    let call = |station: &str, platform: &str, arrival| Call {
        station: station.into(),
        platform: platform.into(),
        is_passenger_stop: true,
        arrival,
        departure: arrival + 30,
        min_run: 300,
        min_dwell: 30,
    };
    let train = |name: &str, calls| Train { name: name.into(), priority: 1, calls };

    // Down leaves B once Up has come off the single track.
    let section = Section { from: "A".into(), to: "B".into(), track: Track::Single, headway: 60 };
    let railway = Railway::new(&Timetable {
        stations: vec![station("A"), station("B")],
        sections: vec![section],
        trains: vec![
            train("Up", vec![call("A", "1", 0), call("B", "1", 330)]),
            train("Down", vec![call("B", "2", 360), call("A", "2", 690)]),
        ],
        connections: vec![],
        turnarounds: vec![],
    })?;

    // Up is due to leave A at 30, but can't until 70.
    let visit = Visit { train: "Up".into(), station: "A".into(), earlier_visits: 0 };
    let effect = Effect::Holds { event: Event { visit, side: Side::Departure }, until: 70 };
    let forecast = railway.forecast(&Situation {
        now: 0,
        reports: vec![],
        incidents: vec![Incident { name: "door fault".into(), effect }],
        spare_carriages: vec![],
        cancelled: vec![],
    })?;

    let arrival = forecast.trains[1].calls[1].arrival.as_ref().ok_or("it has no time")?;
    println!("Down reaches A at {}, {} s late", arrival.expected, arrival.delay);
    for cause in &arrival.causes {
        println!("{} s from {:?}", cause.seconds, forecast.origins[cause.origin]);
        let mut position = cause.last_knock_on;
        while let Some(link) = position.map(|index| &forecast.knock_ons[index]) {
            let waiting = &link.waiting.visit.train;
            println!("  {waiting} waits for {}: {:?}", link.other_train, link.reason);
            position = link.previous;
        }
    }
    Ok(())
}
