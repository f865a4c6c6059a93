// An order as Buy and dump lists it, on the page and in the download.
import fields
import ./ledger { Stretch }
import ./orders { Order, Purchase, Route }

// A table can't sort by what's inside a variant, so each case of the load is given a field.
pub data OrderRow { stretch: Stretch, what: Text, purchase: Purchase?, dumped: Int?, route: Route? }

pub OrderRow is fields.Fields

pub fn order_rows(orders: [Order]) -> List<OrderRow> {
  claim result.size == orders.size
  claim every i, order in orders { shows(result[i], order) }

  orders.map(order => OrderRow {
    stretch: order.stretch,
    what: order.what,
    purchase: order.purchase(),
    dumped: order.dumped(),
    route: order.route,
  })
}

spec fn shows(row: OrderRow, order: Order) -> Bool {
  (row.stretch, row.what, row.route) == (order.stretch, order.what, order.route)
    and match order.load {
      :buy(purchase) => row.purchase == purchase and row.dumped is none
      :dump(volume) => row.dumped == volume and row.purchase is none
    }
}
