// The sum that always holds: the shares plus the refund equal the receipt.
import ../lunch/lunch { Lunch }

pub view Tally(lunch: Lunch) {
  ledger = lunch.ledger

  <dl class="tally">
    <div>
      <dt>"Shares"</dt><dd>{lunch.show(ledger.owed_in_all())}</dd>
    </div>
    <div class="refund"><dt>"Refund"</dt><dd>{lunch.show(ledger.refund().total())}</dd></div>
    <div class="receipt"><dt>"Receipt"</dt><dd>{lunch.show(ledger.total)}</dd></div>
  </dl>
}
