// A rider's day.
import server/backend { Now, Request, User }
import server/members { Members }
import ../share/cash { Purse }
import ../share/parcel { Address, Line, Status, Version }
import ./access
import ./account
import ./ceiling
import ./order { Order }
import ./shop_day { start_of_day }
import ./state { State, read_with_accounts }

// This says nothing of whom it's for.
pub data Parcel {
  key number: Int,
  version: Version,
  lines: List<Line>,
  total: Int,
  area: Text,
  placed_at: Moment,
  tries: Int,  // how many times it has been brought back
}

pub data Stop { key number: Int, parcel: Parcel, name: Text, address: Address }

// This has no version, which would tell the rider when the customer disputes what they recorded.
pub data DoneParcel { key number: Int, status: Status, lines: List<Line>, total: Int, area: Text }

// `cash` is what the rider has collected today, for the parcels in `done`.
pub data Round {
  waiting: List<Parcel>,
  stops: List<Stop>,
  done: List<DoneParcel>,
  cash: Int,
  purse: Purse,
}

export query today(user: User, request: Request, now: Now) -> Round {
  read_with_accounts(request, (db, accounts) => round_of(user, db, accounts, now))
}

pub fn round_of(user: User, db: State, accounts: Members, now: Now) -> Round {
  waiting =
    access.waiting_parcels(db, accounts, user).map(((number, order)) => Parcel(number, order))
  stops = access.carried_parcels(db, user).map(((number, order)) => {
    address = access.address(db, user, number) else panic("every order has an address")
    name = account.name_of(db, order.customer_id)
    Stop { number, parcel: Parcel(number, order), name, address }
  })

  done = access.recorded_parcels(db, user, start_of_day(now))
    .map(((number, order)) => DoneParcel(number, order))
  cash = done.filter(parcel => parcel.status is :accepted).sum(parcel => parcel.total)
  Round { waiting, stops, done: done.reversed(), cash, purse: ceiling.purse_of(db, user.id) }
}

fn Parcel.new(number: Int, order: Order) -> Parcel {
  Parcel {
    number,
    version: order.version(number),
    lines: order.lines,
    total: order.total,
    area: order.area,
    placed_at: order.placed_at,
    tries: order.log.count(entry => entry.step is :brought_back),
  }
}

fn DoneParcel.new(number: Int, order: Order) -> DoneParcel {
  DoneParcel {
    number,
    status: order.status(),
    lines: order.lines,
    total: order.total,
    area: order.area,
  }
}
