// The running tab: everyone's balance, and the lunches that it comes from.
import icons { Icon }
import ./aliases { Aliases }
import ./balance_cards { BalanceCards }
import ./kept_lunches { KeptLunches }
import ./leavers { Leavers }
import ./payments { Payments, Suggestions }
import ./refunds { Refunds }
import ./state
import ./tab_state

pub view TabPage() {
  <div class="running">
    if tab_state.is_unreadable {
      <p class="alert danger" role="alert">
        "The tab that's saved in this browser can't be read. Keeping a lunch starts a new one."
      </p>
    }
    if tab_state.balances.is_empty() {
      <Empty/>
    } else {
      <div class="sheets">
        <section aria-label="Balances" tabindex="-1"><BalanceCards/><Leavers/></section>
        <div class="side"><Suggestions/><Refunds/><Payments/><Aliases/></div>
        <KeptLunches/>
      </div>
    }
    <p class="private">"The tab is saved in this browser only."</p>
  </div>
}

view Empty() {
  <section class="nothing">
    <Icon name={icons.notebook_pen}/>
    <h2>"Nothing on the tab yet"</h2>
    <p>
      "Put a lunch on the tab from Settle up. It carries what everyone owes from one lunch to the "
      "next, so that a few payments clear them all."
    </p>
    if state.has_food {
      <button class="primary" on.click={state.go_to(:settle_up)}>"Go to Settle up"</button>
    } else {
      <button class="primary" on.click={state.go_to(:paste)}>"Paste a lunch"</button>
    }
  </section>
}
