// The lunches on the tab, latest kept first.
import fields
import icons { Icon }
import extra/data_table
import widgets/dialog
import ../rules/charges { Person }
import ../tab/kept { LunchId }
import ./letter { Note, Sheet }
import ./refunds { open_refund }
import ./state
import ./tab_state

data Row { id: LunchId, name: Text, payer: Person, total: Text, refund: Text }
Row is fields.Fields

const columns = [
  data_table.column("name", "Lunch", sortable: false),
  data_table.column("payer", "Paid by", sortable: false),
  data_table.column("total", "Total", sortable: false, numeric: true),
  data_table.column("refund", "Refund", sortable: false),
  data_table.actions_column("Actions", width: 136),
]

pub view KeptLunches() {
  live rows = tab_state.tab.lunches
    .map(lunch => Row {
      id: lunch.id,
      name: lunch.name,
      payer: lunch.payer,
      total: tab_state.show(lunch.total),
      refund: lunch.refund_status(tab_state.currency) else "",
    })
    .reversed()

  live table = data_table.table(@rows, row => row.id, columns)

  if @rows.is_empty() {
    <Note title="Lunches">"No lunches are on the tab."</Note>
  } else {
    <Sheet title="Lunches">
      <data_table.Table table={@table} label="Kept lunches" class="lunches">
        view cell(row, field) {
          match field {
            "refund" => <Refund row={row}/>
            "actions" => <Actions row={row}/>
            else => "{@table.cell_text(row, field)}"
          }
        }
      </data_table.Table>
      if @table.page_count > 1 {
        <data_table.Footer table={@table} label="Pages of lunches"/>
      }
    </Sheet>
  }
}

view Refund(row: Row) {
  if row.refund.is_empty() {
    <span class="muted">"None"</span>
  } else {
    <button
      class="link"
      aria-label="Refund for {row.name}: {row.refund}"
      on.click={open_refund(row.id)}
    >
      {row.refund}
    </button>
  }
}

view Actions(row: Row) {
  live is_being_corrected = state.being_corrected.has(row.id)

  action ask_to_remove(id: LunchId, name: Text) {
    skip if running

    detail = "Its shares come off everyone's balance, for good. Recorded payments stay."
      + if @is_being_corrected { " Your correction of it is abandoned." } else { "" }
    title = "Remove {name}?"
    if await dialog.confirm(title, detail: detail, accept: "Remove it", is_destructive: true) {
      state.abandon(id)
      tab_state.remove_lunch(id)
    }
  }

  <span class="actions">
    <button
      class="small"
      aria-label="{if @is_being_corrected { "Resume" } else { "Reopen" }} {row.name}"
      on.click={if tab_state.tab.lunch(row.id) is some(lunch) { state.reopen(lunch) }}
    >
      if @is_being_corrected { "Resume" } else { "Reopen" }
    </button>
    <button
      class="ghost icon small"
      aria-label="Remove {row.name}"
      data-tip="Remove"
      on.click={ask_to_remove(row.id, row.name)}
    >
      <Icon name={icons.trash_2}/>
    </button>
  </span>
}
