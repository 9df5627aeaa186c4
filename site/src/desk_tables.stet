// The auctioneer's tables: where each buyer stands, what has been sold, and every closed round's
// bids.
import fields
import extra/data_table
import widgets/tabs
import ../../share/history { Line }
import ../../share/lots { total_cost, total_tons }
import ../../share/shown { Bidder, DeskFigures }
import ../../share/units { Dollars }
import ./show { how_won, money, tons }

table Sheet | label: Str {
  buyers    | "Buyers"
  sales     | "Sales"
  bids      | "Bids"
}

pub view DeskTables(desk: DeskFigures) {
  var sheet = Sheet.buyers

  <div class="card stack">
    <tabs.Tabs
      id="sheets"
      aria-label="Tables"
      items={Sheet.all}
      selected={@sheet}
      on.select={@sheet = value}
    >
      view label(item) { "{item.label}" }
    </tabs.Tabs>
    <tabs.Panel id="sheets">
      match @sheet {
        :buyers => <BuyersTable desk={desk}/>
        :sales => <SalesTable bidders={desk.bidders}/>
        :bids => <BidsTable bidders={desk.bidders}/>
      }
    </tabs.Panel>
  </div>
}

// A name alone could be another buyer's.
fn name_and_email(bidder: Bidder) -> Text { "{bidder.name} ({bidder.email})" }

data BuyerRow { id: Text, name: Text, status: Text, demand: Int?, won: Int, cost: Dollars }

BuyerRow is fields.Fields

view BuyersTable(desk: DeskFigures) {
  live rows = desk.bidders.map(bidder => BuyerRow {
    id: bidder.id,
    name: name_and_email(bidder),
    status: status_of(bidder, is_open: desk.round.stage is :open),
    demand: bidder.history.last()?.asked,
    won: total_tons(bidder.lots),
    cost: total_cost(bidder.lots),
  })

  live columns = [
    data_table.column("name", "Buyer"),
    data_table.column("status", "Status", hidden: desk.round.stage is :finished),
    data_table.column("demand", "Last bid"),
    data_table.column("won", "Won"),
    data_table.column("cost", "Cost"),
  ]

  live table = data_table.table(@rows, row => row.id, @columns, default_sort: "name")

  <data_table.Table table={@table} label="Buyers">
    view cell(row, field) {
      match field {
        "name" => <span class="buyer">{row.name}</span>
        "status" => <span class="badge" class.warning={row.status == awaited}>{row.status}</span>
        "demand" => "{row.demand.map(asked => tons(asked)) else "–"}"
        "won" => "{tons(row.won)}"
        else => "{money(row.cost)}"
      }
    }
  </data_table.Table>
  if @table.page_count > 1 { <data_table.Footer table={@table}/> }
}

const awaited = "No answer yet"

table status_of(bidder: Bidder, is_open: Bool) -> Text {
  Bidder { response: :settled, .. }  | _     => "Stopped"
  _                                  | false => "Bidding"
  Bidder { response: :answered, .. } | true  => "Answered"
  _                                  | true  => awaited
}

data SaleRow { id: Text, name: Text, how: Text, price: Dollars, tons: Int, cost: Dollars }

SaleRow is fields.Fields

view SalesTable(bidders: List<Bidder>) {
  live rows = bidders.flat_map(bidder => bidder.lots.map(lot => SaleRow {
    id: "{bidder.id} {how_won(lot)}",
    name: name_and_email(bidder),
    how: how_won(lot),
    price: lot.price,
    tons: lot.tons,
    cost: lot.cost(),
  }))

  live columns = [
    data_table.column("name", "Buyer", filter: true),
    data_table.column("how", "How", sortable: false),
    data_table.column("price", "Price"),
    data_table.column("tons", "Tons"),
    data_table.column("cost", "Cost"),
  ]

  live table = data_table.table(@rows, row => row.id, @columns, default_sort: "price,name")

  <data_table.DataTable table={@table} label="Sales" empty="Nobody has secured any stone yet.">
    view cell(row, field) {
      match field {
        "name" => <span class="buyer">{row.name}</span>
        "price" => "{money(row.price)}"
        "tons" => "{tons(row.tons)}"
        "cost" => "{money(row.cost)}"
        else => "{@table.cell_text(row, field)}"
      }
    }
  </data_table.DataTable>
}

data BidRow { id: Text, name: Text, round: Int, price: Dollars, asked: Int, secured: Int }

BidRow is fields.Fields

fn bid_rows(bidder: Bidder) -> List<BidRow> {
  List.filled_by(bidder.history.size, i => {
    Line { price, asked, secured } = bidder.history[i]
    BidRow {
      id: "{bidder.id} {i}",
      name: name_and_email(bidder),
      round: i + 1,
      price,
      asked,
      secured,
    }
  })
}

view BidsTable(bidders: List<Bidder>) {
  live rows = bidders.flat_map(bidder => bid_rows(bidder))
  live columns = [
    data_table.column("name", "Buyer", filter: true),
    data_table.column("round", "Round"),
    data_table.column("price", "Price"),
    data_table.column("asked", "Asked for"),
    data_table.column("secured", "Secured so far"),
  ]

  live table = data_table.table(@rows, row => row.id, @columns, default_sort: "-round,name")

  <data_table.DataTable
    table={@table}
    label="Bids"
    empty="Bids show here once their round has closed."
  >
    view cell(row, field) {
      match field {
        "name" => <span class="buyer">{row.name}</span>
        "price" => "{money(row.price)}"
        "asked" => "{tons(row.asked)}"
        "secured" => "{tons(row.secured)}"
        else => "{@table.cell_text(row, field)}"
      }
    }
  </data_table.DataTable>
}
