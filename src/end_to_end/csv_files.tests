// Writes generated values as the command's files.
import /src/drawing { Drawing }
import /src/model { Market, model_dollars }
import /src/position { Asset, Holding }
import /src/samples { small }

// The cells for the columns kind and strike.
fn asset_cells(asset: Asset) -> Text {
  match asset {
    :cash => "cash,"
    :share => "share,"
    :option(contract) => "{contract.kind.name},{amount_cell(contract.strike)}"
  }
}

// Writes cents as a file has them, as in "-1234.50".
fn amount_cell(cents: Int) -> Text { model_dollars(cents).replace("$", "").replace(",", "") }

pub fn quotes_file(market: Market, contracts: [Asset]) -> Text {
  var text = "kind,strike,bid,ask\n"
  for asset in [Asset.share] + contracts {
    (bid, ask) = market.bid_and_ask(asset)
    text += "{asset_cells(asset)},{amount_cell(bid)},{amount_cell(ask)}\n"
  }

  text
}

pub fn drawing_file(drawing: Drawing) -> Text {
  rows = drawing.points.map(point => "{amount_cell(point.price)},{amount_cell(point.payoff)}\n")
  "price,payoff\n{rows.join("")}"
}

pub fn positions_file(positions: [List<Holding>]) -> Text {
  var text = "name,quantity,kind,strike\n"
  for number, position in positions {
    for holding in position {
      count = small(holding.quantity)
      quantity = if holding.asset is :cash { amount_cell(count) } else { "{count}" }
      text += "p{number},{quantity},{asset_cells(holding.asset)}\n"
    }
  }

  text
}
