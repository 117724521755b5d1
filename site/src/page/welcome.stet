// The top of the first screen, which shows what the page does before anything has been pasted.
import icons { Icon }
import ./state

// `to_row` is the row of the little receipt that this order's thread goes to.
table Sample | said: Str             | billed: Str    | hue: Int | to_row: Int {
  sandwich   | "chicken banh mi pls" | "CHKN BANH MI" | 150      | 2
  soup       | "wonton soup 🙏"      | "WONTON SP"    | 330      | 0
  pho        | "same as Tom"         | "PHO BEEF LG"  | 255      | 1
}

pub view Welcome() {
  <section class="welcome">
    <div>
      <h2>"Who owes what for lunch?"</h2>
      <p>
        "Paste the chat and the receipt. Each order is paired with its line, meal deals are shared "
        "out fairly, and the soup that never came goes into a refund request."
      </p>
      if state.is_blank {
        <button class="primary" on.click={state.load_example()}>
          <Icon name={icons.soup}/>"Try an example"
        </button>
      }
    </div>
    <Sketch/>
  </section>
}

view Sketch() {
  <div class="sketch" aria-hidden="true">
    <div>
      for sample in Sample.all {
        <span class="said tinted" style.--hue={sample.hue}>{sample.said}</span>
      }
    </div>
    <svg viewBox="0 0 100 30" preserveAspectRatio="none">
      for row, sample in Sample.all key row {
        (from, to) = (row * 10 + 5, sample.to_row * 10 + 5)
        <path class="tinted" style.--hue={sample.hue} d="M0 {from} C55 {from} 45 {to} 100 {to}"/>
      }
    </svg>
    <div class="paper">
      for sample in Sample.all.sorted_by(it => it.to_row) {
        <span class="billed" class.missing={sample == :soup}>{sample.billed}</span>
      }
    </div>
  </div>
}
