// What a customer may order now, and what it would take to order more.
import ./ladder { Ladder, Outcome }

pub data Allowance { ladder: Ladder, rung: Int, unpaid: Int } where 1 <= rung <= ladder.limits.size

pub fn Allowance.limit(self) -> Int { @ladder.limit_at(@rung) }

// A limit can fall below what's already on order, so one of these two is always 0.
pub fn Allowance.left(self) -> Int { max(0, @limit() - @unpaid) }
pub fn Allowance.excess(self) -> Int { max(0, @unpaid - @limit()) }

// This is negative for an amount that doesn't fit.
pub fn Allowance.spare_after(self, amount: Int) -> Int { @limit() - @unpaid - amount }

pub fn Allowance.rung_if(self, outcome: Outcome) -> Int { @ladder.step(@rung, outcome) }
pub fn Allowance.limit_if(self, outcome: Outcome) -> Int { @ladder.limit_at(@rung_if(outcome)) }

pub type Reach =
  | now
  | after_open_orders
  | after_accepting(parcels: Int)
  | after_accepting_and_paying(parcels: Int)  // Open orders count among the parcels.
  | beyond_the_ladder

// When an order of this much could be placed.
pub fn Allowance.reach(self, amount: Int) -> Reach {
  claim (result is :now) == (@unpaid + amount <= @limit())

  // A customer who does just what they're told can then order.
  claim match result {
    :after_open_orders => amount <= @limit()
    :after_accepting(parcels) => @unpaid + amount <= @ladder.limits[@rung + parcels - 1]
    :after_accepting_and_paying(parcels) => amount <= @ladder.limits[@rung + parcels - 1]
    :now | :beyond_the_ladder => true
  }

  // They're never told to accept more parcels than they need to, or to give up too soon.
  claim every parcels in 0..=@ladder.top() - @rung {
    if amount <= @ladder.limits[@rung + parcels - 1] {
      match result {
        :now | :after_open_orders => true
        :after_accepting(advised) | :after_accepting_and_paying(advised) => advised <= parcels
        :beyond_the_ladder => false
      }
    }
  }

  if @unpaid + amount <= @limit() { return :now }
  match @ladder.parcels_to_reach(@rung, amount) {
    some(0) => :after_open_orders
    some(parcels) if @unpaid + amount <= @ladder.limit_at(@rung + parcels) =>
      :after_accepting(parcels)
    some(parcels) => :after_accepting_and_paying(parcels)
    none => :beyond_the_ladder
  }
}

test "an amount's reach depends on the rung, and on what's already on order" {
  ladder = Ladder { limits: [10_000, 20_000, 40_000, 80_000] }
  allowance = Allowance { ladder, rung: 2, unpaid: 15_000 }
  expect allowance.reach(5_000) is :now
  expect allowance.reach(each(5_001, 20_000)) is :after_open_orders
  expect allowance.reach(each(40_001, 65_000)) is :after_accepting(2)
  expect allowance.reach(each(65_001, 80_000)) is :after_accepting_and_paying(2)
  expect allowance.reach(80_001) is :beyond_the_ladder
}
