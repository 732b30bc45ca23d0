// Lays out a statement for people to read.
import unicode
import ./billing { Statement }

pub fn text(statement: Statement) -> Text {
  sections = [shares_table(statement), transfers_table(statement)]
  sections.filter(section => not section.is_empty()).join("\n")
}

fn shares_table(statement: Statement) -> Text {
  var rows: List<List<Text>> = [["Apartment", "Meter kWh", "Metered share"]]
  for household in statement.households {
    rows.push([household.name, "{household.metered_kwh}", "{household.metered_share}"])
  }

  unicode.format_table(rows, [:left, :right, :right])
}

fn transfers_table(statement: Statement) -> Text {
  if statement.transfers.is_empty() { return "" }

  var rows: List<List<Text>> = [["From", "To", "kWh"]]
  for transfer in statement.transfers { rows.push([transfer.from, transfer.to, "{transfer.kwh}"]) }
  unicode.format_table(rows, [:left, :left, :right])
}
