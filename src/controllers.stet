// How the tool talks to the turbines' yaw controllers. Either call is safe to repeat.
import ./maneuver { Ending, Order }

pub port Controllers {
  // Carries out an order as far as the farm time `until`. The nacelle only moves when it's told to.
  // It's `halted` once it has turned the whole way, or wind or a fault has stopped it.
  turn(order: Order, until: Moment) keeps within 30s -> turning | halted | down

  // Ends an order for good, even one that never began, and returns the turbine to service. A `turn`
  // that arrives after this does nothing, so the answer stays true.
  stop(order: Order) keeps within 30s -> ended(Ending) | down
}
