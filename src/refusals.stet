// Why a book can't be planned or closed.
import time { Date }
import ./books { Name }

pub type Refusal =
  | repeated_contract(id: Name)
  | missing_paid(id: Name)
  | unlisted_merchant(name: Name)
  | unlisted_network(name: Name)
  | too_large(merchant: Name)
  | today_not_open(closed_before: Date)
  | closed_receipt(date: Date)
  | missing_earned(id: Name)
  | unexpected_earned(id: Name)
  | promise_too_large(id: Name)
  | closes_before_today(today: Date)
  | unknown_contract(id: Text)
  | no_payment_to_fail(id: Text)

pub Refusal is Shown {
  fn text(self) -> Text {
    match self {
      :repeated_contract(id) => "more than one contract has the id {id}"
      :missing_paid(id) => "contract {id} lacks \"paid\", which a book with \"today\" needs"
      :unlisted_merchant(name) => "\"{name}\" isn't one of the book's merchants"
      :unlisted_network(name) => "\"{name}\" isn't one of the book's networks"
      :too_large(merchant) => "the receipts or refunds of {merchant} add up to too large an amount"
      :today_not_open(date) => "a book that's closed before {date} needs a \"today\" from then on"
      :closed_receipt(date) => "a receipt is dated {date}, which is closed, so it might count twice"
      :missing_earned(id) =>
        "contract {id} lacks \"earned\", which a closed book's percentage needs"
      :unexpected_earned(id) => "contract {id} has \"earned\", but isn't a closed book's percentage"
      :promise_too_large(id) => "the promise of contract {id} comes to too large an amount"
      :closes_before_today(today) => "the date to close is before the book's today, {today}"
      :unknown_contract(id) => "no contract has the id {id}"
      :no_payment_to_fail(id) => "contract {id} has no payment in the days being closed. "
        + "A failure on a closed day is taken off \"paid\""
    }
  }
}
