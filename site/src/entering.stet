// What a buyer sees before round 1.
import ../../src/admission { Admission }
import ../../src/entries
import ./show { tons }

pub view Entering(id: Text, admission: Admission?) {
  <div class="card stack notice" role="status">
    match admission {
      none => {
        <h2>"Want some of this stone?"</h2>
        <p>"Ask to take part before bidding starts. That doesn't commit you to buy anything."</p>
        <button class="primary" on.click={await Server.entries.enter(id)}>
          "Ask to take part"
        </button>
      }
      some(:waiting) => {
        <h2>"Waiting for the auctioneer"</h2>
        <p>"You've asked to take part. Their decision will show here."</p>
        <Withdraw id={id}/>
      }
      some(:admitted(limit)) => {
        <h2>"You're in"</h2>
        <p>
          if limit is some(most) { "You may ask for up to {tons(most)}. " }
          "Round 1 will appear here as soon as it opens."
        </p>
        <Withdraw id={id}/>
      }
      some(:declined) => {
        <h2>"You haven't been admitted"</h2>
        <p>
          "The auctioneer declined your request. Contact the quarry if you think that's a mistake."
        </p>
      }
    }
  </div>
}

view Withdraw(id: Text) {
  <button on.click={await Server.entries.withdraw(id)}>"Withdraw"</button>
}
