// Lays out a statement for people to read.
import unicode
import ./billing { Household, Statement }
import ./subdividing { OccupantShare }
import ./units { Money }
import ./walls { Transfer }

pub fn text(statement: Statement) -> Text {
  sections = [
    summary(statement),
    shares_table(statement.households),
    occupants_table(statement.households),
    heat_table(statement.households),
    transfers_table(statement.transfers),
    notes(statement),
  ]
  sections.filter(section => not section.is_empty()).join("\n")
}

fn summary(statement: Statement) -> Text {
  area_cost = statement.households.sum(household => household.area_part)
  metered = statement.households.sum(household => household.metered_kwh)
  if metered == 0 {
    return "No heat was metered, so the bill of {statement.bill} goes by floor area.\n"
  }

  "Of the bill of {statement.bill}, {area_cost} goes by floor area, "
    + "and {statement.bill - area_cost} pays for {metered} kWh.\n"
}

fn shares_table(households: [Household]) -> Text {
  var rows: List<List<Text>> = [
    ["Apartment", "Metered share", "Neighbors", "Exposure", "Limits", "Adjustment", "Final share"],
  ]
  for at, household in households {
    rows.push(shares_row(household.name, households[at..at + 1]))
  }

  rows.push(shares_row("Total", households))
  unicode.format_table(rows, [:left, :right, :right, :right, :right, :right, :right])
}

// Adds up the households' columns in one row.
fn shares_row(label: Str, households: [Household]) -> List<Text> {
  [
    label,
    "{households.sum(household => household.metered_share)}",
    signed(households.sum(household => household.for_neighbors)),
    signed(households.sum(household => household.for_exposure)),
    signed(households.sum(household => household.for_limits)),
    signed(households.sum(household => household.adjustment)),
    "{households.sum(household => household.final_share)}",
  ]
}

fn occupants_table(households: [Household]) -> Text {
  if households.all(household => household.occupants.is_empty()) { return "" }

  var rows: List<List<Text>> = [
    [
      "Apartment", "Occupant", "Days", "Metered share", "Adjustment", "Final share", "Paid",
      "Balance",
    ],
  ]
  for household in households {
    for occupant in household.occupants {
      rows.push([
        household.name,
        name_of(occupant),
        "{occupant.days}",
        "{occupant.metered_share}",
        signed(occupant.adjustment),
        "{occupant.final_share}",
        "{occupant.paid}",
        signed(occupant.balance),
      ])
    }
  }

  unicode.format_table(rows, [:left, :left, :right, :right, :right, :right, :right, :right])
}

fn name_of(occupant: OccupantShare) -> Text { occupant.name else "(vacant)" }

fn heat_table(households: [Household]) -> Text {
  var rows: List<List<Text>> = [["Apartment", "Metered kWh", "From neighbors", "Saved by shelter"]]
  for household in households {
    rows.push([
      household.name,
      "{household.metered_kwh}",
      signed(household.drawn_kwh),
      signed(household.sheltered_kwh),
    ])
  }

  unicode.format_table(rows, [:left, :right, :right, :right])
}

fn transfers_table(transfers: [Transfer]) -> Text {
  if transfers.is_empty() { return "" }

  var rows: List<List<Text>> = [["From", "To", "kWh", "Temperatures"]]
  for transfer in transfers {
    basis = match transfer.basis {
      :measured => "measured"
      :estimated => "partly estimated"
      :unknown => "unknown, so nothing is transferred"
      :no_heating_months => "no heating months, so nothing is transferred"
    }

    rows.push([transfer.from, transfer.to, "{transfer.kwh}", basis])
  }

  unicode.format_table(rows, [:left, :left, :right, :left])
}

fn notes(statement: Statement) -> Text {
  households = statement.households
  var lines = ""
  for household in households { add_notes(edit lines, household) }

  if did_cap_cut_only_before_minimum(households) {
    lines.add(
      "The cap cut an adjustment before the minimum was applied, "
        + "so some shares differ from those with no cap.\n"
    )
  }

  if households.any(household => was_limited(household)) {
    lines.add(
      "When a limit is reached, other adjustments may change too, so that the bill adds up.\n"
    )
  }

  lines
}

// Adds a household's own notes, and then its occupants'.
fn add_notes(edit lines: Text, household: Household) {
  name = as_in_tables(household.name)
  for note in poorly_read_notes(household) { lines.add("{name}: {note}.\n") }
  for estimate in household.estimates {
    lines.add("{name}: no meter reading for {estimate.month}, estimated at {estimate.kwh} kWh.\n")
  }

  for note in limit_notes(household) { lines.add("{name}: {note}.\n") }
  for note in minimum_notes(household) { lines.add("{name}: {note}.\n") }
  for occupant in household.occupants {
    if is_over_cap(occupant.uncapped, household.cap) {
      note = cap_note(occupant.uncapped, household.cap)
      lines.add("{name}, {as_in_tables(name_of(occupant))}: {note}.\n")
    }
  }
}

fn is_over_cap(uncapped: Money, cap: Money) -> Bool { uncapped.abs() > cap }

// The cap changed an adjustment, though the minimum then left no household with a note on the cap.
fn did_cap_cut_only_before_minimum(households: [Household]) -> Bool {
  households.any(household => household.adjustment != household.uncapped)
    and not households.any(household => is_over_cap(household.uncapped, household.cap))
}

// A limit changed the household's adjustment, or one of its occupants is over the cap.
fn was_limited(household: Household) -> Bool {
  household.for_limits != 0
    or household.occupants.any(occupant => is_over_cap(occupant.uncapped, household.cap))
}

// Makes a name safe to print by laying it out as a table's only cell, so that the two can't differ.
fn as_in_tables(name: Str) -> Text { unicode.format_table([[name]], [:left]).trim_suffix("\n") }

fn poorly_read_notes(household: Household) -> List<Text> {
  var thin = List<Text>()
  if household.meter_poorly_read {
    thin.push(
      "its meter was read in too little of the season, so its gaps follow the building's use"
    )
  }

  if household.sensor_poorly_read {
    thin.push(
      "its temperature was read in too little of the season, so its Neighbors amount is unreliable"
    )
  }

  thin
}

// Says which of its own limits a household ran into, if any.
fn limit_notes(household: Household) -> List<Text> {
  var reached = List<Text>()
  credit = -(household.for_neighbors + household.for_exposure)
  meter_part = household.metered_share - household.area_part
  if credit > meter_part {
    reached.push("a credit of {credit} would exceed the {meter_part} that it paid for heat")
  }

  if is_over_cap(household.uncapped, household.cap) {
    reached.push(cap_note(household.uncapped, household.cap))
  }

  reached
}

fn cap_note(uncapped: Money, cap: Money) -> Text {
  "an adjustment of {signed(uncapped)} would exceed the cap of {cap}"
}

fn minimum_notes(household: Household) -> List<Text> {
  var under = List<Text>()
  if household.shortfall > 0 {
    under.push(
      "its share came out {household.shortfall} under the minimum of {household.minimum_share}"
    )
  }

  left_under = household.minimum_share - household.final_share
  if left_under > 0 {
    under.push(
      "the limits leave its share {left_under} under the minimum of {household.minimum_share}"
    )
  }

  under
}

fn signed<D: Decimal>(amount: D) -> Text {
  if amount.units > 0 { "+{amount.text()}" } else { amount.text() }
}
