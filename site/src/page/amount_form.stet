// A field for an amount of money, with a button to send it.
import ../rules/money { Cents, Currency }

pub view AmountForm(label: Str, currency: Currency, button: Str = "Use", on.enter: Cents) {
  var typed = ""
  var is_wrong = false

  fn submit() {
    amount = money.read_typed(@typed)
    @is_wrong = amount is none
    if amount is some(cents) { on.enter(cents) }
  }

  <form on.submit={submit()}>
    <div class="input">
      <span>{currency.symbol}</span>
      <input
        inputmode="decimal"
        autocomplete="off"
        placeholder="0.00"
        aria-label={label}
        aria-invalid={@is_wrong}
        value={edit @typed}
        on.input={@is_wrong = false}
      />
    </div>
    <button class="small" aria-label="{button}: {label}">{button}</button>
    if @is_wrong {
      <small role="alert" class="danger">"Type an amount, such as 4.50."</small>
    }
  </form>
}
