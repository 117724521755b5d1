// A lunch on the tab. Its figures are saved as Settle up showed them, and its texts and answers are
// only there for reopening it.
import json { Json }
import ../lunch/answers { Answers }
import ../lunch/cards { cards_of }
import ../lunch/saved { Saved }
import ../lunch/statements { refund_request }
import ../rules/charges { Person }
import ../rules/money { Currency }
import ../rules/settle { total_cost }

pub type LunchId = Text

// `repaid` is what the person's card showed as paid.
pub data KeptShare { person: Person, owed: Size, repaid: Size }

pub type Kept {
  pub readonly key id: LunchId,
  pub readonly name: Text,
  pub readonly chat: Text,
  pub readonly receipt: Text,
  pub readonly answers: Answers,
  pub readonly sign: Currency?,
  pub readonly payer: Person,
  pub readonly shares: List<KeptShare>,
  pub readonly refund: Size,
  pub readonly request: Text?,
  pub readonly total: Size,
  // How much of the refund came. It's none until the payer says.
  pub readonly came: Size? = none,
}
  // Everyone's shares plus the refund being claimed equal the receipt to the cent.
  claim @shares.sum(share => Int(share.owed)) + @refund == @total

pub Kept is Json

pub fn Kept.new(id: LunchId, name: Str, source: Saved) -> Kept {
  spec shown = source.lunch()
  claim result.id == id and result.name == name and result.came is none
  claim result.chat == source.chat and result.receipt == source.receipt
  claim identical(result.answers, source.answers)
  claim result.payer == shown.payer and result.sign == shown.receipt.sign
  claim result.total == shown.ledger.total and result.refund == total_cost(shown.ledger.shares[0])
  claim result.request == refund_request(shown)
  claim result.shares.size == cards_of(shown).size
  claim every at, card in cards_of(shown) {
    result.shares[at].person == card.person and result.shares[at].owed == card.owed
  }

  // The payer's card has no tick, though they may have had one before they were made the payer.
  claim every share in result.shares {
    share.repaid
      == if share.person == shown.payer { 0 } else { source.answers_now().repaid_by(share.person) }
  }

  (lunch, answers) = (source.lunch(), source.answers_now())
  shares = cards_of(lunch).map(card => KeptShare {
    person: card.person,
    owed: card.owed,
    repaid: if card.person == lunch.payer { 0 } else { answers.repaid_by(card.person) },
  })

  Kept {
    id,
    name,
    chat: source.chat,
    receipt: source.receipt,
    answers: source.answers,
    sign: lunch.receipt.sign,
    payer: lunch.payer,
    shares,
    refund: lunch.ledger.refund().total(),
    request: refund_request(lunch),
    total: lunch.ledger.total,
  }
}

pub fn Kept.with_came(self, came: Size?) -> Kept { Kept { ..copy self, came } }

pub fn Kept.is_awaited(self) -> Bool { @refund > 0 and @came is none }

// Says how the refund stands, if there's anything to say.
pub fn Kept.refund_status(self, currency: Currency) -> Text? {
  came = @came else return if @refund == 0 { none } else { "{currency.show(@refund)} awaited" }
  arrival = if came == 0 { "Nothing came" } else { "{currency.show(came)} came" }
  if came < @refund { return "{arrival}, {currency.show(@refund - came)} short" }
  if came > @refund { return "{arrival}, {currency.show(came - @refund)} over" }
  "{arrival}, as claimed"
}
