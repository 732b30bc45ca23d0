// Lays out a statement for people to read.
import unicode
import ./billing { Household, Statement }
import ./units { Money }

pub fn text(statement: Statement) -> Text {
  sections = [shares_table(statement), transfers_table(statement)]
  sections.filter(section => not section.is_empty()).join("\n")
}

fn shares_table(statement: Statement) -> Text {
  var rows: List<List<Text>> = [
    [
      "Apartment", "Meter kWh", "Metered share", "Neighbors", "Exposure", "Limits", "Adjustment",
      "Final share",
    ],
  ]
  households = statement.households
  for at, household in households {
    rows.push(shares_row(household.name, households[at..at + 1]))
  }

  rows.push(shares_row("Total", households))
  unicode.format_table(rows, [:left, :right, :right, :right, :right, :right, :right, :right])
}

// Adds up the households' columns in one row.
fn shares_row(label: Str, households: [Household]) -> List<Text> {
  [
    label,
    "{households.sum(household => household.metered_kwh)}",
    "{households.sum(household => household.metered_share)}",
    signed(households.sum(household => household.for_neighbors)),
    signed(households.sum(household => household.for_exposure)),
    signed(households.sum(household => household.for_limits)),
    signed(households.sum(household => household.adjustment)),
    "{households.sum(household => household.final_share)}",
  ]
}

fn signed(amount: Money) -> Text {
  if amount > 0 { "+{amount}" } else { "{amount}" }
}

fn transfers_table(statement: Statement) -> Text {
  if statement.transfers.is_empty() { return "" }

  var rows: List<List<Text>> = [["From", "To", "kWh"]]
  for transfer in statement.transfers { rows.push([transfer.from, transfer.to, "{transfer.kwh}"]) }
  unicode.format_table(rows, [:left, :left, :right])
}
