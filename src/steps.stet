// Checks the steps that a buyer sends, and says which of them is wrong.
import calls
import ../share/schedule { max_steps, Schedule, Step }
import ../share/units { Dollars, max_tons, Price, SomeTons }

// Its fields take any number, since a type's own refusal wouldn't name the step.
pub data SentStep { tons: Int, price: Dollars }

// `current_price` is the latest round's, or before round 1 the opening price.
pub fn to_schedule(sent: [SentStep], current_price: Price) -> Schedule {
  claim succeeds == are_acceptable(sent, current_price)
  claim if succeeds { is_as_sent(result, sent) }
  claim never panics

  if sent.is_empty() { fail calls.invalid("A schedule needs at least one step.") }
  if sent.size > max_steps {
    fail calls.invalid("Step {max_steps + 1} is too many. A schedule has up to {max_steps} steps.")
  }

  var steps = List<Step>()
  for i, step in sent {
    tons = SomeTons.of(step.tons) else fail wrong(i, "tons", "whole tons, from 1 to 10,000,000")
    price = Price.of(step.price) else fail wrong(i, "price", "a price from $0.01 to $10,000")
    if steps.last() is some(earlier) {
      if price <= earlier.price {
        fail wrong(i, "price", "a price above step {i}'s ${earlier.price}")
      }

      if tons >= earlier.tons {
        fail wrong(i, "tons", "fewer tons than step {i}'s {earlier.tons.with_commas()} t")
      }
    }

    steps.push(Step { tons, price })
  }

  schedule = Schedule { steps }
  if schedule.last_price() < current_price {
    fail wrong(sent.size - 1, "price", "a price of at least ${current_price}, since it's the last")
  }

  schedule
}

fn wrong(index: Size, field: Str, need: Str) -> calls.CallError {
  calls.invalid("Step {index + 1} needs {need}.", field: "steps[{index}].{field}")
}

pub spec fn are_acceptable(sent: [SentStep], current_price: Price) -> Bool {
  1 <= sent.size <= 20 and sent[sent.size - 1].price >= current_price and every i, step in sent {
    1 <= step.tons <= max_tons
      and 0.01 <= step.price <= 10_000
      and (i == 0 or (step.price > sent[i - 1].price and step.tons < sent[i - 1].tons))
  }
}

pub spec fn is_as_sent(schedule: Schedule, sent: [SentStep]) -> Bool {
  not schedule.is_on_hold and schedule.steps.size == sent.size and every i, step in sent {
    schedule.steps[i].tons == step.tons and schedule.steps[i].price == step.price
  }
}
