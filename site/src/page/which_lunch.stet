// Stands in for the pairs and the shares, while the answers may be another day's.
import ../reading/receipt_reader { read_receipt }
import ./correction
import ./opened
import ./state

pub view WhichLunch() {
  live had_food = not read_receipt(state.in_hand.as_last_answered().receipt).purchases.is_empty()

  <section class="which" aria-labelledby="which-title">
    <h2 id="which-title">"Is this a new lunch?"</h2>
    <p>
      "The chat and the receipt have both changed since your latest answer. For a new lunch, your "
      "answers and ticks are forgotten, and what you've pasted stays."
      if correction.corrected_name is some(name) {
        " {name} stays on the tab as it was, unless you put the old one there in its place."
      }
    </p>
    <div class="row">
      <button class="primary" on.click={state.say_which_lunch(true)}>
        "Yes, it's a new lunch"
      </button>
      if @had_food {
        <button on.click={opened.open(:keep(:which_lunch))}>
          "Yes, and put the old one on the tab"
        </button>
      }
      <button on.click={state.say_which_lunch(false)}>"No, it's the same lunch"</button>
    </div>
  </section>
}
