// Lays out the picture that has the requests on one side, the receipt on the other, and a thread
// for each pair. All of its rows are the same height, so a row's number says where its thread ends.
import ./lunch { Lunch }

// Each holds a position in the lunch's entries or deals.
pub type ReceiptRow = entry(Size) | deal(Size)

pub data Thread { key entry: Size, request: Size, from_row: Size, to_row: Size }

// `requests` has positions in the chat's requests, with each person's together.
pub data Diagram { requests: List<Size>, rows: List<ReceiptRow>, threads: List<Thread> }

pub fn is_row_of(lunch: Lunch, row: ReceiptRow) -> Bool {
  match row {
    :entry(at) => at < lunch.entries.size
    :deal(at) => at < lunch.deals.size
  }
}

pub fn lay_out(lunch: Lunch) -> Diagram {
  claim every at in result.requests { at < lunch.chat.requests.size }
  claim every row in result.rows { is_row_of(lunch, row) }
  claim every at in 0..lunch.entries.size { result.rows.has(:entry(at)) }
  claim every thread in result.threads {
    thread.entry < lunch.entries.size and thread.request < lunch.chat.requests.size
  }

  (requests, rows) = (shown_requests(lunch), receipt_rows(lunch))
  var threads = List<Thread>()
  for to_row, row in rows {
    :entry(entry) = row else continue
    pair = lunch.entries[entry].pair else continue
    from_row = requests.find(pair.request) else panic("a request that's paired is always shown")
    threads.push(Thread { entry, request: pair.request, from_row, to_row })
  }

  Diagram { requests, rows, threads }
}

pub fn Diagram.height(self) -> Int { max(1, max(@requests.size, @rows.size)) }

fn shown_requests(lunch: Lunch) -> List<Size> {
  claim every at in result { at < lunch.chat.requests.size }

  var shown = List<Size>()
  for at, request in lunch.chat.requests {
    if not request.is_optional or lunch.is_paired(at) { shown.push(at) }
  }

  shown.group_by(at => lunch.chat.requests[at].speaker).values().flatten()
}

// A bundle goes above its parts, and an offer goes where the till printed it.
fn receipt_rows(lunch: Lunch) -> List<ReceiptRow> {
  claim every row in result { is_row_of(lunch, row) }
  claim every at in 0..lunch.entries.size { result.has(:entry(at)) }

  var rows = List<ReceiptRow>()
  for at, entry in lunch.entries {
    if lunch.bundle_of(entry) is not none
        and entry.item.deal is some(deal)
        and not rows.has(:deal(deal)) {
      rows.push(:deal(deal))
    }

    rows.push(:entry(at))
    next_purchase = lunch.entries.get(at + 1)?.item.purchase
    for index, deal in lunch.deals {
      :offer(offer) = deal.terms else continue
      is_due = next_purchase is none or offer.after <= (next_purchase else 0)
      if is_due and not rows.has(:deal(index)) { rows.push(:deal(index)) }
    }
  }

  rows
}
