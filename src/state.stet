// What the server saves, and the rules that it follows. Rows are held in memory, and each change is
// synced to a log on disk before the reply is sent.
import server/members
import server/saved_state
import server/store
import ../share/ladder { Ladder }
import ../share/product { Product }
import ./roles { Role }

// A form shows the message that follows each `where`.
pub type UserName = Text
  where not it.is_blank() and it.char_count() <= 100, "Enter a name of up to 100 characters."

pub type State {
  pub names: store.Table<Text, UserName> = store.Table(),    // by user id
  pub products: store.Table<Text, Product> = store.Table(),  // by id
  pub ladder: Ladder = Ladder { limits: [15_000, 25_000, 50_000, 80_000, 120_000, 200_000] },
}

pub State is store.Tables

pub const database = saved_state.Database<State>.new()

// Users sign in with an email address that they've shown is theirs. Their session is in a cookie.
pub const store_options: saved_state.Options = saved_state.Options {
  members: members.Options {
    token_transport: :cookie,
    names: :confirmed_emails,
    top_role: Role.manager.rank(),  // so that a manager who leaves can be removed by another
  },
}

pub State is saved_state.Stored {
  keeps_members = true
  keeps_jobs = true
  staff_role = Role.manager.rank()  // The lowest rank for an export that takes `Staff`.

  // This runs after every change, whichever mutation made it. If a rule is broken, nothing is
  // saved. Each `proved require` has `stet prove` show that no mutation can break that rule.
  fn rules(before: State, after: State, edit tx: saved_state.Tx) {
    State { names, products, ladder } = after
    is_manager = tx.role >= Role.manager.rank()

    only_own_name = names.all_changes(before.names, (member_id, _, _) => member_id == tx.user_id)
    tx.guard_rule("only the manager can set someone else's name", only_own_name or is_manager)

    same_products = products.all_changes(before.products, (_, _, _) => false)
    kept_products =
      tx.keeps_rule("only the manager changes the products", same_products or is_manager)
    proved require kept_products

    kept_ladder =
      tx.keeps_rule("only the manager changes the ladder", ladder == before.ladder or is_manager)
    proved require kept_ladder
  }
}
