// Lays out a statement for people to read.
import unicode
import ./billing { Statement }

pub fn text(statement: Statement) -> Text {
  var rows: List<List<Text>> = [["Apartment", "Meter kWh", "Metered share"]]
  for household in statement.households {
    rows.push([household.name, "{household.metered_kwh}", "{household.metered_share}"])
  }

  unicode.format_table(rows, [:left, :right, :right])
}
