// The fields that the dialogs share. Each takes effect as soon as it's changed.
import text_search
import widgets/combobox { MultiSelect, Option }
import widgets/toasts
import ../rules/money { Cents }
import ./state

// A blank field sends none.
pub view AmountField(label: Str, hint: Str, amount: Size?, fallback: Size, on.change: Cents?) {
  live shown = if amount is some(cents) { money.plain(cents) } else { "" }

  fn enter(text: Str) {
    entered = money.read_typed(text)
    if entered is none and not text.is_blank() {
      toasts.show("“{text}” isn't an amount, so nothing was changed.", kind: :error)
    } else {
      on.change(entered)
    }
  }

  <label>
    {label}
    <span class="input">
      <span aria-hidden="true">{state.receipt.currency().symbol}</span>
      <input
        inputmode="decimal"
        autocomplete="off"
        aria-label={label}
        placeholder={money.plain(fallback)}
        value={@shown}
        on.change={enter(value)}
      />
    </span>
    <small>{hint}</small>
  </label>
}

// Sends the values of the options that are chosen.
pub view Picker(
  label: Str,
  hint: Str,
  all: [Option],
  chosen: [Option],
  allows_custom: Bool = false,
  on.change: List<Text>,
) {
  var search = ""
  live offered = all.filter(option => text_search.contains(option.label, @search))

  <div class="picker">
    <label for="picker">{label}</label>
    <MultiSelect
      id="picker"
      chosen={chosen}
      options={@offered}
      allows_custom={allows_custom}
      on.search={@search = value}
      on.change={on.change(value.map(option => option.value))}
    />
    <small class="muted">{hint}</small>
  </div>
}
