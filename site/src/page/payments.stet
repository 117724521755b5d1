// The payments that would clear the tab, and those that have been recorded.
import fields
import icons { Icon }
import extra/data_table
import widgets/toasts
import ../rules/charges { Person }
import ../tab/clearing { clearing_message, describe }
import ../tab/tab { Payment, Refusal }
import ./amount_form { AmountForm }
import ./letter { CopyButton, Fields, Hint, Items, Note, Sheet }
import ./people { Face, PersonSelect, choice_among }
import ./tab_state

table reason(refusal: Refusal) -> Str {
  :not_above_zero => "A payment has to be above zero."
  :not_on_the_tab => "Choose who paid, and whom they paid."
  :same_person    => "A payment has to be between two different people."
}

fn recorded(from: Str, to: Str, amount: Size) -> Text {
  "{from} paid {to} {tab_state.show(amount)}"
}

// Returns why not, if it isn't recorded.
fn record(from: Str, to: Str, amount: Size) -> Refusal? {
  refusal = tab_state.record(from, to, amount)
  if refusal is none { toasts.show("{recorded(from, to, amount)}.", kind: :success) }
  refusal
}

pub view Suggestions() {
  fn follow(payment: Payment) {
    if record(payment.from, payment.to, payment.amount) is some(refusal) {
      toasts.show(reason(refusal), kind: :error)
    }
  }

  if tab_state.suggested.is_empty() {
    <Note title="To clear the tab">"Everyone is even, so there's nothing to pay."</Note>
  } else {
    <Sheet title="To clear the tab">
      view button() {
        <CopyButton
          noun="the payments"
          text={clearing_message(tab_state.suggested, tab_state.currency)}
        />
      }
      <Items>
        for payment in tab_state.suggested key (payment.from, payment.to) {
          words = describe(payment, tab_state.currency)
          <li class="suggestion">
            <Face person={payment.from} people={tab_state.people}/>
            <span class="words">{words}</span>
            <button class="small" aria-label="Record: {words}" on.click={follow(payment)}>
              "Record"
            </button>
          </li>
        }
      </Items>
    </Sheet>
  }
}

pub view Payments() {
  <Sheet title="Payments">
    <PaymentForm/>
    if tab_state.tab.payments.is_empty() {
      <Hint>"No payments have been recorded."</Hint>
    } else {
      <Recorded/>
    }
  </Sheet>
}

view PaymentForm() {
  var from = ""
  var to = ""
  var refusal: Refusal? = none
  var sent = 0

  fn enter(amount: Size) {
    offered = tab_state.with_cards
    @refusal = record(choice_among(offered, @from), choice_among(offered, @to), amount)
    if @refusal is none { @sent += 1 }
  }

  <Fields>
    <PersonSelect label="From" people={tab_state.with_cards} chosen={edit @from}/>
    <PersonSelect label="To" people={tab_state.with_cards} chosen={edit @to}/>
    <AmountForm
      key={@sent}
      label="Amount paid"
      currency={tab_state.currency}
      button="Record"
      on.enter={enter(value)}
    />
  </Fields>
  if @refusal is some(why) { <p role="alert" class="danger">{reason(why)}</p> }
}

data Row { at: Size, from: Person, to: Person, amount: Size } where amount > 0
Row is fields.Fields

const columns = [
  data_table.column("from", "From", sortable: false),
  data_table.column("to", "To", sortable: false),
  data_table.column("amount", "Amount", sortable: false, numeric: true),
  data_table.actions_column("Actions"),
]

// The latest comes first.
view Recorded() {
  live rows = rows_of(tab_state.tab.payments)
  live table = data_table.table(@rows, row => "{row.at}", columns)

  <data_table.Table table={@table} label="Recorded payments" class="payments" cards={false}>
    view cell(row, field) {
      match field {
        "amount" => "{tab_state.show(row.amount)}"
        "actions" => <Remove row={row}/>
        else => "{@table.cell_text(row, field)}"
      }
    }
  </data_table.Table>
  if @table.page_count > 1 {
    <data_table.Footer table={@table} label="Pages of payments"/>
  }
}

fn rows_of(payments: [Payment]) -> List<Row> {
  var rows = List<Row>()
  for at, it in reverse payments {
    rows.push(Row { at, from: it.from, to: it.to, amount: it.amount })
  }

  rows
}

view Remove(row: Row) {
  <button
    class="ghost icon small"
    aria-label="Remove: {recorded(row.from, row.to, row.amount)}"
    data-tip="Remove"
    on.click={tab_state.remove_payment(row.at, Payment {
      from: row.from,
      to: row.to,
      amount: row.amount,
    })}
  >
    <Icon name={icons.trash_2}/>
  </button>
}
