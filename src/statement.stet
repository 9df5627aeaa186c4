// An auction's sales as a spreadsheet, for invoices. A buyer gets only their own.
import calls
import csv
import error
import server/backend { Request }
import server/http
import server/sheets
import ../share/lots { Lot }
import ./access
import ./account
import ./state { database, State }

pub fn download(caller: http.SignedIn<Text>, request: Request, id: Str) -> http.Response {
  database.read(request, db => {
    sales = winnings(db, caller.id, caller.role, id) catch _ { fail error.not_found() }
    var sheet = csv.Writer.for_people(',', [:words])
    sheet.write_row([
      "Buyer", "Round", "Won as", "Tons", "Price a ton (USD)", "Cost (USD)", "Email",
    ])
    for buyer in sales {
      for lot in buyer.lots {
        kind = if lot.is_remainder { "Remainder" } else { "Secured" }
        sheet.write_row([
          buyer.name,
          "{lot.round}",
          kind,
          "{lot.tons}",
          "{lot.price}",
          "{lot.cost()}",
          buyer.email,
        ])
      }
    }

    sheets.download("sales.csv", sheet)
  })
}

pub data Winnings { name: Text, email: Text, lots: List<Lot> }

// Those of each buyer that this person may see. It refuses anyone who may see none.
pub fn winnings(db: State, user_id: Str, rank: Int, id: Str) -> List<Winnings> {
  if access.buyer_figures(db, user_id, id) is some(own) {
    entry = access.own_entry(db, user_id, id) else panic("only those who entered are seated")
    return [Winnings { name: account.name_of(db, user_id), email: entry.email, lots: own.lots }]
  }

  desk = access.desk_figures(db, user_id, rank, id) else fail calls.not_found()
  desk.bidders.map(it => Winnings { name: it.name, email: it.email, lots: it.lots })
}
