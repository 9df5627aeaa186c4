// The screens where an auctioneer writes an auction's terms.
import editing { Draft }
import router
import ../../share/terms { Terms }
import ../../src/auctions
import ./layout { Field, Shell }

view NewAuctionScreen() at "/auctions/new" in Shell {
  var draft = Draft<Terms>.blank()

  <title>"New auction"</title>
  <h1>"New auction"</h1>
  <form
    class="card long-form"
    edits={edit @draft}
    key={1}
    on.submit={
      id = await Server.auctions.add(form)
      router.push("/auctions/{id}")
    }
  >
    <TermsFields terms={edit @draft}/>
    <footer>
      <button class="primary">"Publish"</button>
      <button type="button" on.click={router.push("/")}>"Cancel"</button>
    </footer>
  </form>
}

view EditTermsScreen(id: Text) at "/auctions/{id}/terms" in Shell {
  live terms = await Server.auctions.terms_to_edit(id)
  var draft = Draft.of(@terms)

  <title>"Edit terms"</title>
  <h1>"Edit terms"</h1>
  <form
    class="card long-form"
    edits={edit @draft}
    key={id}
    on.submit={
      await Server.auctions.update(id, form)
      router.push("/auctions/{id}")
    }
  >
    <TermsFields terms={edit @draft}/>
    // This is always shown, since the auctioneer mustn't learn whether anyone has a schedule.
    <p class="alert warning">
      "Changing anything but the start time puts any buyers' schedules on hold, even if you change it back. Those buyers are mailed, and have to save their schedules again."
    </p>
    <footer>
      <button class="primary">"Save"</button>
      <button type="button" on.click={router.push("/auctions/{id}")}>"Cancel"</button>
    </footer>
  </form>
}

view TermsFields(edit terms: Draft<Terms>) {
  <Field label="Title" value={edit @terms.title} placeholder="Summer crushed limestone" required/>
  <div class="pair">
    <Field label="Tons for sale" inputmode="numeric" value={edit @terms.supply} required/>
    <Field
      label="Opening price ($ a ton)"
      inputmode="decimal"
      value={edit @terms.opening_price}
      required
    />
  </div>
  <div>
    <label>
      "Description"
      <textarea
        rows="3"
        placeholder="The grade of stone, when it can be collected, and how it's paid for"
        value={edit @terms.description}
      ></textarea>
    </label>
  </div>
  <Field
    label="Starts"
    hint="Optional. You open round 1 yourself, at this time or later."
    type="datetime-local"
    value={edit @terms.starts}
  />
  <label>
    <input type="checkbox" checked={edit @terms.shows_total_demand}/>
    "Tell buyers the total demand after each round"
  </label>
}
