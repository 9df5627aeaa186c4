// Keeps the steps that a buyer is editing apart from their saved ones.
//
// A draft merges each saved change into what's being edited, which would mix two schedules. So the
// form's draft has two versions of the steps. One follows the saved schedule, and is shown until
// the buyer changes anything. The steps are then taken over into the other, which no saved change
// reaches. Only this file knows that there are two.
part of schedule_screen

type Whose = saved | own

// The draft is a list with a Version for each Whose, at that `index`. Steps that are left unsaved
// on a device are stored under this type's name, its module's and that index, so they wouldn't open
// if any of those changed.
data Version { key index: Int, steps: List<Row> }

// The ids only tell the form's rows apart. A saved step's is its price in cents, which no other
// has.
data Row { id: Int, tons: Int? = none, price: Dollars? = none }

// Its id is negative so that it can't be a saved step's. It's random because a count would start
// again at a reload, and repeat the id of a row that the draft has brought back.
fn new_row() -> Row { Row { id: -1 - Random.below(1 << 50) } }

// With no schedule, there's one blank row to begin with.
fn saved_rows(schedule: Schedule?) -> List<Row> {
  steps = schedule?.steps else return [Row { id: 0 }]
  steps.map(it => Row { id: it.price.units, tons: it.tons, price: it.price })
}

fn untouched_versions(schedule: Schedule?) -> List<Version> {
  [
    Version { index: Int(Whose.saved), steps: saved_rows(schedule) },
    Version { index: Int(Whose.own), steps: [] },
  ]
}

fn rows_in(draft: Draft<List<Version>>, whose: Whose) -> edit Draft<List<Row>> {
  draft[Int(whose)].steps
}

// The last row can't be removed, so their own version is only empty until they've taken over.
fn shown_in(draft: Draft<List<Version>>) -> Whose {
  if rows_in(draft, :own).is_empty() { :saved } else { :own }
}

// Draws the version that's shown, and takes it over at any change. The `input` event comes up from
// whichever field was typed in, so no field needs a handler of its own.
view DraftSteps(edit draft: Draft<List<Version>>, schedule: Schedule?) {
  fn take_over() {
    if shown_in(@draft) is :own { return }
    shown_rows = replace(edit rows_in(edit @draft, :saved), Draft.of(saved_rows(schedule)))
    rows_in(edit @draft, :own) = shown_rows
  }

  fn rearrange(change: RowChange) {
    take_over()
    match change {
      :insert(index) => rows_in(edit @draft, :own).insert(index, Draft.of(new_row()))
      :remove(index) => _ = rows_in(edit @draft, :own).remove(index)
    }
  }

  <StepRows
    rows={edit @draft[Int(shown_in(@draft))].steps}
    on.input={take_over()}
    on.rearrange={rearrange(value)}
  />
}

fn steps_to_send(versions: List<Version>, shown: Whose) -> List<SentStep> {
  versions[Int(shown)].steps.map(row => as_step(row))
}

fn as_step(row: Row) -> SentStep {
  (some(tons), some(price)) = (row.tons, row.price) else fail calls.invalid("Fill in every step.")
  SentStep { tons, price }
}

// The server names a field such as "steps[2].tons". The form finds it by its place in the draft,
// which goes by the name of the parameter that `form` was passed for.
fn placed_in_draft(refusal: calls.CallError, shown: Whose) -> calls.CallError {
  calls.CallError { ..refusal, field: refusal.field.map(it => "versions[{Int(shown)}].{it}") }
}
