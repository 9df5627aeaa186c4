// What an auctioneer sees before round 1.
import avatar { Avatar }
import calls
import editing { Draft }
import router
import widgets/dialog
import ../../share/terms { Terms }
import ../../share/units { SomeTons }
import ../../src/auctions
import ../../src/entries { Limit }
import ../../src/rooms { Applicant }
import ../../src/rounds { Lineup }
import ./layout { Field }
import ./round_controls { StartForm }
import ./show { tons }

pub view Admitting(id: Text, terms: Terms, applicants: List<Applicant>) {
  live waiting = applicants.count(it => it.admission is :waiting)

  <div class="workspace">
    <div class="card stack">
      <h2>"Start the bidding"</h2>
      <StartForm id={id} lineup={lineup_of(terms, applicants)} waiting={@waiting}/>
      <hr/>
      <TermsButtons id={id} terms={terms}/>
    </div>
    <div class="card stack">
      <h2>"Buyers"</h2>
      if applicants.is_empty() {
        <p class="empty">"Nobody has asked to take part yet. Send buyers this page's address."</p>
      }
      <ul class="list applicants">
        for applicant in applicants { <ApplicantRow id={id} applicant={applicant}/> }
      </ul>
    </div>
  </div>
}

fn lineup_of(terms: Terms, applicants: [Applicant]) -> Lineup {
  var admitted = List<(Text, SomeTons?)>()
  for applicant in applicants {
    if applicant.admission is :admitted(limit) { admitted.push((applicant.id, limit)) }
  }

  Lineup { terms, admitted }
}

view TermsButtons(id: Text, terms: Terms) {
  live decision = calls.deciding_on(terms)

  <div class="row">
    <a class="button" href="/auctions/{id}/terms">"Edit terms"</a>
    <button
      class="ghost"
      on.click={
        if await dialog.confirm("Delete {terms.title}?", accept: "Delete", is_destructive: true) {
          await Server.auctions.delete(id, @decision.seen)
          router.replace("/")
        }
      }
    >
      "Delete auction"
    </button>
  </div>
}

view ApplicantRow(id: Text, applicant: Applicant) {
  var is_setting_limit = false
  live decision = calls.deciding_on(applicant.admission)

  <li tabindex="-1">
    <Avatar name={applicant.name}/>
    <div>{applicant.name} <small>{applicant.email}</small></div>
    <AdmissionBadge applicant={applicant}/>
    if applicant.admission is :admitted(_) {
      <button class="small" aria-label="Limit {applicant.name}" on.click={@is_setting_limit = true}>
        "Limit"
      </button>
    } else {
      <button
        class="small"
        aria-label="Admit {applicant.name}"
        on.click={await Server.entries.admit(id, applicant.id, @decision.seen)}
      >
        "Admit"
      </button>
    }
    if applicant.admission is not :declined {
      <button
        class="small ghost"
        aria-label="Decline {applicant.name}"
        on.click={await Server.entries.decline(id, applicant.id, @decision.seen)}
      >
        "Decline"
      </button>
    }
    if @is_setting_limit and applicant.admission is :admitted(limit) {
      <LimitDialog
        id={id}
        applicant={applicant}
        limit={limit}
        on.close={@is_setting_limit = false}
      />
    }
  </li>
}

view AdmissionBadge(applicant: Applicant) {
  match applicant.admission {
    :waiting => <span class="badge warning">"Waiting{up_to(applicant.kept_limit)}"</span>
    :admitted(limit) => <span class="badge success">"Admitted{up_to(limit)}"</span>
    :declined => <span class="badge">"Declined{up_to(applicant.kept_limit)}"</span>
  }
}

fn up_to(limit: SomeTons?) -> Text { limit.map(most => ", up to {tons(most)}") else "" }

view LimitDialog(id: Text, applicant: Applicant, limit: SomeTons?, on.close) {
  var draft = Draft.of(Limit { tons: limit })

  <dialog.Dialog aria-label="Set a limit" on.close={on.close()}>
    <form
      edits={edit @draft}
      key={applicant.id}
      on.submit={
        await Server.entries.set_limit(id, applicant.id, form)
        on.close()
      }
    >
      <h2>"Limit for {applicant.name}"</h2>
      <Field
        label="Most tons they may ask for"
        hint="Leave this blank to let them ask for the whole supply."
        inputmode="numeric"
        value={edit @draft.tons}
        autofocus
      />
      <footer>
        <button class="primary">"Save limit"</button>
        <button type="button" on.click={on.close()}>"Cancel"</button>
      </footer>
    </form>
  </dialog.Dialog>
}
