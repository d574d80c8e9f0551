// Every sentence in which a screen says that there's nothing has to be true.
import test_tabs { BrowserTab, css }
import server/scenarios { wait }
import ./helpers { invited, open_shop, order, pick_up, seen, signed_in }
import ./parcels

with scenarios, test_tabs

// What has become of the shop's only order, which is Ada's. Rex is the only rider.
type Fate =
  | brought_back
  | not_placed
  | waiting
  | canceled
  | on_the_way
  | accepted
  | refused
  | shop_fault

// Whether a sentence is true. One that isn't listed fails, so a new one has to be thought about.
fn is_true(sentence: Str, fate: Fate, is_searching: Bool) -> Bool {
  has_outcome = fate is :accepted | :refused | :shop_fault
  match sentence {
    "Nobody has ordered yet." => fate is :not_placed
    "You have nothing on order. Go to the shop" =>
      fate is not :waiting | :on_the_way | :brought_back
    "No parcel has been accepted or refused yet." => fate is not :accepted | :refused
    "No parcels are waiting." => fate is not :waiting | :brought_back
    "You aren't carrying anything. Pick up a parcel to see where it goes." =>
      fate is not :on_the_way
    "Nothing yet." => not has_outcome  // under "Recorded today"
    "This book has no lines yet." => fate is not :accepted
    "Nothing has been collected today, and no parcel is on the way." =>
      fate is not :accepted | :on_the_way
    "No refusal is in dispute, and nobody is over their limit." | "Your basket is empty." => true
    "No results" | "We have nothing like that. Try another word or category."
      | "No waiting parcel matches that search." => is_searching
    else => false
  }
}

const denying_words: List<Text> = ["no", "none", "nothing", "nobody", "anything", "empty"]

// This leaves out forms, whose words are instructions.
fn denials_on(tab: BrowserTab) -> List<Text> {
  tab.texts(css("main :is(p, td, .empty:not(:has(p))):not(form *)")).filter(text => {
    text.lower_ascii()
      .replace(".", " ")
      .replace(",", " ")
      .split(' ')
      .list()
      .any(word => denying_words.has(word))
  })
}

test "no screen says that there's nothing where there is something" {
  set_time_limit(2m)
  open_shop(() => {
    ((ada, _), (rex, rex_id)) = (invited("ada"), invited("rex", :rider))
    fate = Fate.all[each(0..Fate.all.size)]
    if fate is not :not_placed { _ = order(ada, "Black soap") }
    if fate is not :not_placed | :waiting | :canceled { pick_up(rex, 1001) }

    match fate {
      :canceled => ada.send(Server.parcels.cancel(seen(1001, 1), ""))
      :brought_back => rex.send(Server.parcels.bring_back(seen(1001, 2), "Nobody at home"))
      :accepted => rex.send(Server.parcels.record(seen(1001, 2), :accepted, ""))
      :refused => rex.send(Server.parcels.record(seen(1001, 2), :refused, "No money"))
      :shop_fault => rex.send(Server.parcels.record(seen(1001, 2), :shop_fault, "Damaged"))
      :not_placed | :waiting | :on_the_way => {}
    }

    screens: List<(Text, List<Text>)> = [
      ("ada", ["/shop", "/basket", "/orders", "/limit"]),
      ("rex", ["/round", "/book", "/book?page=9"]),
      (
        "manager",
        [
          "/today",
          "/parcels",
          "/parcels?page=9",
          "/customers",
          "/cash",
          "/cash/{rex_id}",
          "/products",
          "/people",
        ],
      ),
    ]

    var untrue = List<Text>()
    for (name, addresses) in screens {
      tab = signed_in(name).open_tab("/")
      for address in addresses {
        tab.visit(address)
        untrue.extend(denials_on(tab).filter(it => not is_true(it, fate, false)))
        if not tab.is_visible(css("input[type=search]")) { continue }
        tab.type(css("input[type=search]"), "zzz")
        wait(2s)
        untrue.extend(denials_on(tab).filter(it => not is_true(it, fate, true)))
      }
    }

    expect untrue.join(" | ") == ""
  })
}
