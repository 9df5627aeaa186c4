// The board that shows the round, its price and the time that's left.
import locale
import ../../share/shown { Round }
import ./server_clock
import ./show { money }

pub fn takes_answers(round: Round, now: Moment) -> Bool {
  round.stage is :open and now < round.deadline
}

// `children` is what this person can do about the round.
pub view RoundBoard(round: Round, children: view()) {
  live left = round.deadline - server_clock.now

  <div class="card board">
    <div class="face">
      <h2>
        match round.stage {
          :open => "Round {round.number}"
          :between_rounds => "Round {round.number} has closed"
          :finished if round.is_stopped => "Stopped after round {round.number}"
          :finished => "Finished in round {round.number}"
        }
      </h2>
      if round.stage is :open {
        <p role="timer" class.urgent={@left < 1m} title={locale.date_time(round.deadline)}>
          {countdown(@left)}
        </p>
      }
      <p class="price">
        {money(round.price)}
        <small>
          if round.stage is :open { " a ton" } else { " was its price" }
        </small>
      </p>
    </div>
    <div class="controls stack">children()</div>
  </div>
}

fn countdown(left: Duration) -> Text {
  seconds = left.ms().ceil_div(1_000)
  if seconds <= 0 { return "Time is up" }
  if seconds >= 3_600 { return "{seconds / 3_600} h {seconds / 60 % 60} min left" }
  "{seconds / 60}:{(seconds % 60).zero_pad(2)} left"
}

expect [0s, 1ms, 65s, 3_599s, 25h + 5m].map(left => countdown(left))
  == ["Time is up", "0:01 left", "1:05 left", "59:59 left", "25 h 5 min left"]
