// The first step, where the chat and the receipt are pasted.
import icons { Icon }
import ../reading/chat { Chat }
import ../reading/receipt { Receipt }
import ./state
import ./welcome { Welcome }

const chat_hint = """
  Marcus: chicken banh mi and an iced tea
  Mei: wonton soup, no scallions
  Jorge: same as Marcus
  Aisha: spring rolls to share with Mei
  """

const receipt_hint = """
  1 LUNCH COMBO A      17.20
      CHKN BANH MI
      ICED TEA
  1 WONTON SP           6.50
  TAX                   2.37
  TOTAL                26.07
  """

pub view Paste() {
  <Welcome/>
  <div class="sources">
    <section class="source">
      <label for="chat"><Icon name={icons.messages_square}/>"The chat"</label>
      <textarea
        id="chat"
        class="chat"
        placeholder={chat_hint}
        spellcheck="false"
        aria-describedby="chat-reading"
        value={state.chat_text}
        on.input={state.set_chat(value)}
      ></textarea>
      <p id="chat-reading" class="reading">{chat_reading(state.chat_text, state.orders)}</p>
    </section>
    <section class="source">
      <label for="receipt"><Icon name={icons.receipt_text}/>"The receipt"</label>
      <div class="paper">
        <textarea
          id="receipt"
          class="till"
          placeholder={receipt_hint}
          spellcheck="false"
          aria-describedby="receipt-reading"
          value={state.receipt_text}
          on.input={state.set_receipt(value)}
        ></textarea>
      </div>
      <p id="receipt-reading" class="reading" class.warning={state.receipt.gap() != 0}>
        {receipt_reading(state.receipt_text, state.receipt)}
      </p>
    </section>
  </div>
  if state.has_answers {
    <p class="carried">
      if state.may_be_new_lunch {
        "Both texts have changed, so your answers may be about another lunch. "
      } else {
        "Your answers so far still apply to lines with the same names. "
      }
      <button class="link" on.click={state.forget_answers()}>"Forget them"</button>
    </p>
  }
  <footer class="next">
    <button class="primary" disabled={not state.has_food} on.click={state.go_to(:untangle)}>
      "Untangle it" <Icon name={icons.arrow_right}/>
    </button>
  </footer>
  <p class="private">"Nothing that you paste leaves this browser."</p>
}

fn chat_reading(text: Str, orders: Chat) -> Text {
  if text.is_blank() {
    return "Copy it from Slack, Teams, WhatsApp or Discord, small talk and all."
  }

  if orders.people.is_empty() {
    return "No names yet. Start each message with one, as in “Mei: wonton soup”."
  }

  "Found {orders.people.size.with_noun("person", "people")}: {orders.people.join(", ")}."
}

fn receipt_reading(text: Str, printed: Receipt) -> Text {
  if text.is_blank() {
    return "Copy it from the email or the app, or from a photo's text."
  }

  if printed.purchases.is_empty() {
    return "No food yet. End each line with its price, as in “WONTON SP 6.50”."
  }

  found = "Found {printed.purchases.size.with_noun("line", "lines")} of food"
  total = printed.currency().show(printed.total())
  if printed.printed_total is none { return "{found} and no total, so it's taken to be {total}." }
  if printed.gap() == 0 { return "{found}, and everything adds up to {total}." }
  "{found}, but everything adds up to {printed.currency().show(printed.sum_of_lines())} and the total says {total}."
}
