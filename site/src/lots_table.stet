// The tons that a buyer has won at each price.
import fields
import extra/data_table
import ../../share/lots { Lot }
import ../../share/units { Dollars }
import ./show { how_won, money, tons }

data LotRow { how: Text, price: Dollars, tons: Int, cost: Dollars }

LotRow is fields.Fields

pub view LotsTable(lots: List<Lot>, is_finished: Bool) {
  live rows = lots.map(lot => LotRow {
    how: how_won(lot),
    price: lot.price,
    tons: lot.tons,
    cost: lot.cost(),
  })

  live columns = [
    data_table.column("how", "How", sortable: false),
    data_table.column("price", "Price"),
    data_table.column("tons", "Tons"),
    data_table.column("cost", "Cost"),
  ]

  live table = data_table.table(@rows, row => row.how, @columns, is_paged: false)

  if lots.is_empty() {
    <p class="empty">
      if is_finished {
        "None."
      } else {
        "None yet. You start to secure tons when your rivals together want less than the supply."
      }
    </p>
  } else {
    <data_table.Table table={@table} label="Your tons at each price" class="lots" cards={false}>
      view cell(row, field) {
        match field {
          "how" => "{row.how}"
          "price" => "{money(row.price)}"
          "tons" => "{tons(row.tons)}"
          else => "{money(row.cost)}"
        }
      }
    </data_table.Table>
  }
}
