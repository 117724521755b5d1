// Tells from a row's words whether it's food, or one of the other things that a till prints.
import ./vocabulary
import ./words { has_any, has_phrase, mentions_food, words_of }

// A `remark` changes nothing, as with a subtotal or how the bill was paid.
pub type Label = food | discount | tax | fee | tip | total | remark

const remarks = vocabulary.set_of("""
  amex card cash change date debit mastercard mc paypal points saved subtotal subtot subttl
  suggested tel tender tendered time visa
  """)

const remark_phrases = [
  "sub total", "item total", "items total", "food total", "net total", "total before",
  "total saving", "total savings", "total discount", "total discounts", "total excl", "apple pay",
]

const discounts = vocabulary.set_of(
  "coupon disc discount dsc loyalty off offer promo promotion reward saving savings void voucher"
)

const fees = vocabulary.set_of(
  "bag charge courier delivery dlvry fee fees packaging rounding service surcharge svc"
)

const taxes = vocabulary.set_of("gst hst pst qst tax taxes vat")
const tips = vocabulary.set_of("grat gratuity tip")
const totals = vocabulary.set_of("balance charged due paid payable total ttl")
const qualifiers = vocabulary.set_of("and charge local sales state")

// A card slip or a tax summary has these words, on rows that could otherwise be food.
const payments = vocabulary.set_of("""
  amex amount amt approved auth authorised authorized base bill card cash cashback check chip
  contactless credit debit discover earned eftpos goods gross interac maestro mastercard net
  outstanding owed owing pay payment purchase sale sales transaction upi venmo visa
  """)

const cash = vocabulary.set_of("cash cashback change tender tendered")
const gifts = vocabulary.set_of("egift gift giftcard")
const refunds = vocabulary.set_of("refund refunded refunds reimbursed reimbursement rfnd")

// An option describes the dish above it, and isn't a dish itself.
const option_starts = vocabulary.set_of(
  "add easy ex extra hold less light lite no note sub upgrade upsize w with without wo xtra"
)

pub fn label_of(name: Str, is_negative: Bool) -> Label {
  words = words_of(name)
  if remark_phrases.any(phrase => has_phrase(words, phrase)) { return :remark }
  if has_any(words, discounts) { return :discount }
  if mentions_food(name) or has_phrase(words, "tri tip") {
    return if is_negative { :discount } else { :food }
  }

  is_fee = has_any(words, ["fee", "surcharge"])
  if has_any(words, remarks) and not is_fee and not has_any(words, totals) { return :remark }
  if is_negative { return :discount }
  if has_any(words, totals) and (name.has('+') or not totals_an_extra(words)) { return :total }
  if has_any(words, taxes) { return :tax }
  if has_any(words, tips) { return :tip }
  if has_any(words, fees) { :fee } else { :food }
}

// "Total sales tax" is a tax, but "Total incl. tax" and "Total charge" are the bill's total.
fn totals_an_extra(words: [Text]) -> Bool {
  rest = words.filter(word => not (qualifiers.has(word) or word.parse_digits(10) is not none))
  extras = rest.count(word => taxes.has(word) or tips.has(word) or fees.has(word))
  extras > 0 and rest.size == extras + 1
}

// A fee or a gratuity with a percentage was charged on the food. A tip wasn't, however it's
// figured.
pub fn is_on_food(fee: Str) -> Bool {
  words = words_of(fee)
  (fee.has('%') or has_any(words, ["pct", "percent"])) and not has_any(words, ["tip", "tips"])
}

pub fn is_about_payment(name: Str) -> Bool { has_any(words_of(name), payments) }

// Whether a row says what was paid or is to be, as TO PAY and VISA do. Cash may have had change.
pub fn is_figure_paid(name: Str) -> Bool {
  words = words_of(name)
  has_any(words, payments + ["mc", "paypal"]) and not has_any(words, cash + gifts)
}

// Whether a row that takes something off is a way of paying, and so makes lunch no cheaper.
pub fn is_part_payment(name: Str) -> Bool {
  words = words_of(name)
  has_any(words, gifts)
    or (has_any(words, payments + ["deposit", "paid", "prepaid"]) and not has_any(words, discounts))
}

pub fn is_refund(name: Str) -> Bool {
  words = words_of(name)
  has_any(words, refunds) and not words.has("no")
}

pub fn says_included(name: Str) -> Bool {
  has_any(words_of(name), ["inc", "incl", "included", "includes"])
}

pub fn is_option(name: Str) -> Bool {
  words = words_of(name)
  option_starts.has(words.first() else "") or words.all(word => vocabulary.sizes.has(word))
}

// Whether an option only says how big something is, as "LARGE" and "UPSIZE" do.
pub fn is_size(name: Str) -> Bool {
  words_of(name).all(word => vocabulary.sizes.has(word) or word is "upgrade" | "upsize")
}

// Whether a discount is for buying some items together, and not off the whole order.
pub fn is_multibuy(name: Str) -> Bool {
  words = words_of(name)
  has_any(words, vocabulary.deal_words + ["bogo", "bogof"])
    or ["2 for", "3 for", "lunch special"].any(phrase => has_phrase(words, phrase))
}
