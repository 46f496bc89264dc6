// Sends several calls at nearly the same moment.
import tasks
import server/scenarios { Call }

// How many milliseconds someone waits before they press the button.
pub type Lag = Int where 0 <= it <= 20

// Returns whether each call was accepted.
pub fn race(racers: [Call], lags: [Lag]) -> List<Bool> {
  statuses = tasks.map_index(racers.size, i => {
    scenarios.wait(1ms * lags[i])
    racers[i].send().status()
  })

  expect statuses.all(status => status < 500)
  statuses.map(status => status < 300)
}
