// Stands in for the pairs and the shares, while the answers may be another day's.
import ./state

pub view WhichLunch() {
  <section class="which" aria-labelledby="which-title">
    <h2 id="which-title">"Is this a new lunch?"</h2>
    <p>
      "The chat and the receipt have both changed since your latest answer. For a new lunch, your "
      "answers and ticks are forgotten, and what you've pasted stays."
    </p>
    <div class="row">
      <button class="primary" on.click={state.say_which_lunch(true)}>
        "Yes, it's a new lunch"
      </button>
      <button on.click={state.say_which_lunch(false)}>"No, it's the same lunch"</button>
    </div>
  </section>
}
