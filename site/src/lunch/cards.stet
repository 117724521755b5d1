// Everyone's share, as the cards and the message for the chat show it.
import ../rules/charges { Person }
import ../rules/money { as_sum }
import ../rules/settle { Share, total_cost }
import ./ledger { owed_by }
import ./lunch { Lunch, are_distinct }
import ./statements { Line, lines_of }

pub data Card { key person: Person, owed: Size, lines: List<Line> }

// There's one for each person, even if they owe nothing.
pub fn cards_of(lunch: Lunch) -> List<Card> {
  claim result.map(card => card.person) == lunch.people
  claim every card in result {
    card.owed == owed_by(lunch.ledger.shares, card.person)
      and card.lines.sum(line => line.amount) == card.owed
  }

  claim every share in lunch.ledger.shares[1..] {
    result.any(card => share.person == card.person and card.owed == total_cost(share))
  }

  // The figures that people see add up to the receipt.
  claim result.sum(card => Int(card.owed)) + total_cost(lunch.ledger.shares[0])
    == lunch.ledger.total

  proof everyone_is_counted(lunch.ledger.shares, lunch.people)
  var cards = List<Card>()
  for at, person in lunch.people {
    invariant cards.sum(card => Int(card.owed))
      == lunch.people[..at].sum(it => owed_by(lunch.ledger.shares, it))

    cards.push(card_for(lunch, person))
  }

  cards
}

fn card_for(lunch: Lunch, person: Person) -> Card {
  claim result.person == person and result.owed == owed_by(lunch.ledger.shares, person)
  claim result.lines.sum(line => line.amount) == result.owed
  claim every share in lunch.ledger.shares {
    share.person != person or result.owed == total_cost(share)
  }

  share = lunch.ledger.share_of(person)
  Card { person, owed: as_sum(share.total()), lines: lines_of(lunch, share) }
}

proof fn everyone_is_counted(shares: [Share], people: [Person]) {
  require are_distinct(people)
  claim people.sum(person => owed_by(shares, person))
    == shares.sum(share => if share.person is some(person) and people.has(person) {
      total_cost(share)
    } else {
      0
    })

  if shares.size > 0 { everyone_is_counted(shares[..shares.size - 1], people) }
}

// The figures in the message for the chat. `debts` has everyone but the payer who owes anything.
pub data Dues { debts: List<Debt>, own: Int, refund: Int }
pub data Debt { person: Person, amount: Int }

pub fn dues_of(lunch: Lunch) -> Dues {
  claim result.debts.sum(debt => debt.amount) + result.own + result.refund == lunch.ledger.total
  claim result.own == owed_by(lunch.ledger.shares, lunch.payer)
  claim result.refund == total_cost(lunch.ledger.shares[0])
  claim every debt in result.debts {
    debt.person != lunch.payer and debt.amount == owed_by(lunch.ledger.shares, debt.person)
  }

  claim every person in lunch.people {
    if person != lunch.payer and owed_by(lunch.ledger.shares, person) > 0 {
      result.debts.any(debt => debt.person == person)
    }
  }

  var debts = List<Debt>(), own = 0
  cards = cards_of(lunch)
  for at, card in cards {
    invariant debts.sum(debt => debt.amount) + own == cards[..at].sum(it => Int(it.owed))
    invariant own
      == if lunch.people[..at].has(lunch.payer) {
        owed_by(lunch.ledger.shares, lunch.payer)
      } else {
        0
      }

    if card.person == lunch.payer {
      own = card.owed
    } else if card.owed > 0 {
      debts.push(Debt { person: card.person, amount: card.owed })
    }
  }

  Dues { debts, own, refund: lunch.ledger.refund().total() }
}
