// Puts the dispatcher's results in the caller's terms.

import ../forecast { CallForecast, Forecast, Timing, TrainForecast }
import ./network { MoveId, Network, TrainId }

pub data Results { network: read Network, times: [Int] }

pub fn Results.forecast(self) -> Forecast {
  Forecast { trains: List.filled_by(@network.routes.size, train => @train(train)) }
}

fn Results.train(self, id: TrainId) -> TrainForecast {
  train = @network.timetable.trains[id]
  calls = List.filled_by(train.calls.size, index => {
    arrival = @network.routes[id].first + 2 * index
    CallForecast {
      station: train.calls[index].station,
      arrival: @timing(arrival),
      departure: @timing(arrival + 1),
    }
  })

  TrainForecast { name: train.name, calls }
}

fn Results.timing(self, id: MoveId) -> Timing {
  scheduled = @network.moves[id].scheduled
  Timing { scheduled, expected: @times[id], delay: @times[id] - scheduled }
}
