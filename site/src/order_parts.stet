// The pieces of an order that several screens draw.
import icons { Icon }
import locale
import ../../share/naira { naira }
import ../../share/parcel { Address, Dispute, Line, Status, total_of }
import ../../src/orders { OrderSummary }

// The shop's clock, so that a customer and the manager read the same time for a visit.
pub const shop_zone = "Africa/Lagos"

pub fn day_of(at: Moment) -> Text { locale.moment_date(at, zone: shop_zone) }
pub fn time_of(at: Moment) -> Text { locale.date_time(at, zone: shop_zone) }

// As in "Black soap × 2, Ofada rice".
pub fn contents_of(lines: [Line]) -> Text { lines.map(line => title_of(line)).join(", ") }

fn title_of(line: Line) -> Text {
  if line.quantity == 1 { Text(line.name) } else { "{line.name} × {line.quantity}" }
}

pub view StatusBadge(status: Status, dispute: Dispute = :not_raised) {
  <span class="badge {status.tone}">
    {status.label}
    if dispute is :open { ", disputed" }
  </span>
}

pub view Thumbnail(lines: List<Line>) {
  <span class="thumbnail" aria-hidden="true">{lines.first()?.picture.emoji else ""}</span>
}

pub view OrderList(orders: List<OrderSummary>, label: Str) {
  <ul class="list orders" aria-label={label}>
    for order in orders {
      <li>
        <Thumbnail lines={order.lines}/>
        <div class="grow">
          <a href="/orders/{order.number}">{contents_of(order.lines)}</a>
          <small>"Order {order.number} · {day_of(order.placed_at)}"</small>
        </div>
        <div class="figures">
          <strong class="number">{naira(order.total)}</strong>
          <StatusBadge status={order.status} dispute={order.dispute}/>
        </div>
      </li>
    }
  </ul>
}

pub view Receipt(lines: List<Line>) {
  <ul class="list receipt">
    for line in lines {
      <li>
        <span class="thumbnail" aria-hidden="true">{line.picture.emoji}</span>
        <div class="grow">{line.name}<small>"{line.quantity} × {naira(line.price)}"</small></div>
        <span class="number">{naira(line.cost())}</span>
      </li>
    }
  </ul>
  <p class="total"><span>"Total"</span><strong class="number">{naira(total_of(lines))}</strong></p>
}

pub view Doorstep(name: Str, address: Address) {
  <address>
    <p><Icon name={icons.user}/><span>{name}</span></p>
    <p><Icon name={icons.map_pin}/><span>"{address.street}, {address.area}"</span></p>
    <p>
      <Icon name={icons.phone}/><a href={link_to_call(address.phone)}>{address.phone}</a>
    </p>
  </address>
}

// A hole in a link is escaped, so the plus has to be outside it.
fn link_to_call(phone: Str) -> Href {
  digits = phone.bytes.filter(byte => byte.is_digit()).utf8_lossy()
  is_international = phone.bytes.first_where(byte => byte is '+' | '0'..='9') == '+'
  if is_international { "tel:+{digits}" } else { "tel:{digits}" }
}
