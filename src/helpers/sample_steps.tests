// Steps for the schedules that tests save.
import ../../share/schedule { Schedule }
import ../../share/units { Dollars }
import ../steps { SentStep, to_schedule }

// Each pair is the tons and the price of a step.
pub fn steps_of(pairs: [(Int, Dollars)]) -> List<SentStep> {
  pairs.map(((tons, price)) => SentStep { tons, price })
}

// These give the answers of the usual auction, in sales.tests.
pub const anns_steps = steps_of([(800, 10.50), (700, 11), (500, 13)])
pub const bos_steps = steps_of([(600, 10), (500, 11), (400, 14)])
pub const cys_steps = steps_of([(300, 10), (200, 11)])

// From 70,000 t up to $10, with 1,100 t less for each dollar more.
pub fn staircase(size: Size) -> List<SentStep> {
  List.filled_by(size, i => SentStep { tons: 70_000 - 1_100 * i, price: Dollars(10 + i) })
}

pub fn as_saved(steps: [SentStep]) -> Schedule { to_schedule(steps, 0.01) }
