// What both the page and the server know about an order. A form shows the message that follows each
// `where`.
import json { Json }
import ./ladder { Outcome }
import ./product { Picture, Price, Product, ProductName }

pub const max_quantity = 99
pub const max_lines = 50

pub type Quantity = Int where 1 <= it <= max_quantity, "Choose from 1 to 99."

// A line keeps its product's name and price, so that an order still makes sense if those change.
pub data Line {
  key product_id: Text,
  name: ProductName,
  picture: Picture,
  price: Price,
  quantity: Quantity,
}

pub Line is Json

pub fn Line.new(product_id: Str, product: Product, quantity: Quantity) -> Line {
  Line { product_id, name: product.name, picture: product.picture, price: product.price, quantity }
}

pub fn Line.cost(self) -> Int { @price * @quantity }

pub fn total_of(lines: [Line]) -> Int {
  claim result == lines.sum(line => line.price * line.quantity)

  lines.sum(line => line.cost())
}

pub type Phone = Text where is_phone(it), "Enter a phone number, such as 0803 123 4567."

pub type Street = Text
  where not it.is_blank() and it.char_count() <= 200, "Enter an address of up to 200 characters."

pub type Area = Text
  where not it.is_blank() and it.char_count() <= 60, "Enter an area of up to 60 characters."

pub data Address { street: Street, area: Area, phone: Phone }
pub Address is Json

// A number is kept as it was typed, with or without the country's code.
fn is_phone(text: Str) -> Bool {
  text.size <= 24
    and text.bytes.all(byte => byte is '0'..='9' | ' ' | '+' | '-' | '(' | ')')
    and 10 <= text.bytes.count(byte => byte.is_digit()) <= 15
}

expect is_phone(each("08031234567", "0803 123 4567", "+234 (803) 123-4567"))
expect not is_phone(each("", "0803", "call 08031234567", "0803123456708031234567"))

// No order is saved as `on_hold`. It's what a waiting one shows while it has a Hold.
pub table Status | label: Str            | tone: Literal {
  waiting        | "Waiting for a rider" | "hue-1"
  on_hold        | "On hold"             | "hue-4"
  on_the_way     | "On the way"          | "warning"
  accepted       | "Accepted"            | "success"
  refused        | "Refused"             | "danger"
  shop_fault     | "Shop's fault"        | "neutral"
  canceled       | "Canceled"            | "neutral"
}

pub fn Status.is_open(self) -> Bool { self is :waiting | :on_hold | :on_the_way }

pub table status_after(outcome: Outcome) -> Status {
  :accepted   => :accepted
  :refused    => :refused
  :shop_fault => :shop_fault
}

// Why a waiting parcel has to stay in the shop. `excess` is how many naira its customer is over
// their limit, or 0.
pub data Hold { excess: Int, is_disabled: Bool }

// What can be done to an order once it has been placed.
pub type Action = cancel | pick_up | bring_back | record | correct | dispute | uphold

// What an order's log says was done.
pub type Step =
  | placed
  | canceled
  | picked_up
  | brought_back
  | recorded(outcome: Outcome)
  | corrected(outcome: Outcome)
  | disputed
  | upheld

// A customer may ask the manager, once, to look again at a refusal.
pub type Dispute = not_raised | open | answered

pub type Note = Text where it.char_count() <= 300, "Keep this to 300 characters."

// An order as someone saw it. Every step adds to its log, so `steps` tells whether it has changed.
pub data Version { number: Int, steps: Int }
