// The buyer list that a designer gets when their group buy goes ahead.
import calls { CallError }
import csv
import error
import unicode
import server/backend { Request, User }
import server/http
import server/sheets
import ./access { BuyerList }
import ./state { database, State }

// By name ignoring case, and then by address. The order that they're saved in would show who joined
// first.
export query list(user: User, db: State, id: Text) -> BuyerList {
  claim if db.surveys.row(id) is some(saved)
      and saved.designer_id == user.id
      and not saved.is_hidden
      and saved.group_buy is some(:closed(_, counted))
      and counted.winner() is some(run) {
    succeeds
      and result.price == run.price
      and result.currency == saved.proposal.currency
      and is_permutation(result.buyers, db.buyers(id))
  } else {
    fails
  }

  var found = access.buyer_list(db, user, id)
  found.buyers.sort_by(buyer => (unicode.fold_full(buyer.name), buyer.email[..]))
  found
}

pub fn send_file(user: User, request: Request, id: Str) -> http.Response {
  database.read(request, db => {
    found = list(user, db, id) catch CallError(refusal) {
      fail if refusal.kind is :forbidden { error.forbidden() } else { error.not_found() }
    }

    sheets.download("buyers.csv", sheet_of(found))
  })
}

// Members choose their own names, and a writer for people keeps those from running as formulas.
fn sheet_of(found: BuyerList) -> csv.Writer {
  var sheet = csv.Writer.for_people(',', [:words, :words])
  sheet.write_row(["name", "email", "units", "price", "amount", "currency"])
  for buyer in found.buyers {
    sheet.write_row([
      buyer.name,
      buyer.email,
      "{buyer.units}",
      "{found.price}",
      "{buyer.amount}",
      found.currency.code,
    ])
  }

  sheet
}
