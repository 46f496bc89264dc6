// Sends several calls at nearly the same moment.
import tasks
import server/scenarios { Call }

// How many milliseconds someone waits before they press the button.
pub type Lag = Int where 0 <= it <= 20

// Starts `act(i)` after each `lags[i]`, side by side, and returns what they gave.
pub fn at_once<T: Owned>(lags: [Lag], act: fn(Int) -> T) -> List<T> {
  tasks.map_index(lags.size, i => {
    scenarios.wait(1ms * lags[i])
    act(i)
  })
}

// Returns whether each call was accepted.
pub fn race(racers: [Call], lags: [Lag]) -> List<Bool> {
  statuses = at_once(lags, i => racers[i].send().status())
  expect statuses.size == racers.size and statuses.all(status => status < 500)
  statuses.map(status => status < 300)
}
