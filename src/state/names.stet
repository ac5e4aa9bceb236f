// The rules on the names of people, dealerships, products and customers.
part of state

fn keep_name_rules(before: State, after: State, edit tx: saved_state.Tx) {
  State { names, dealerships, sales, .. } = after
  is_admin = is_by_admin(tx)

  only_own_name = names.all_changes(before.names, (user_id, _, _) => user_id == tx.user_id)
  tx.guard_rule("only an admin can set someone else's name", only_own_name or is_admin)

  // Name's own `where` can't say this, since names that were saved earlier have to open.
  are_plain = names.all_new_values(before.names, name => name, name => not name.has_controls())
    and dealerships.all_new_values(
      before.dealerships,
      name => name,
      name => not name.has_controls(),
    )
    and sales.all_changes(before.sales, (_, old_sale, new_sale) => {
      was = read_for_rules(old_sale)
      sale = read_for_rules(new_sale) else return true
      (was?.product == sale.product or not sale.product.has_controls())
        and (was?.customer == sale.customer or not sale.customer.has_controls())
    })

  kept_names = tx.keeps_rule("no new or changed name has a control character", are_plain)
  proved require kept_names
}
