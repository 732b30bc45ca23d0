// Works out the kWh behind a bill: what passed through the walls, what shelter saved, and what each
// meter recorded or is estimated to have.
import ./building { Building }
import ./exposure
import ./meters { Reading }
import ./season { Demand }
import ./units { Kwh }
import ./walls { Transfer }

pub data Heat {
  demands: List<Demand>,      // One for each month.
  transfers: List<Transfer>,  // One for each wall.
  drawn: List<Kwh>,           // These have an entry for each apartment.
  sheltered: List<Kwh>,
  readings: List<List<Reading>>,
  metered: List<Kwh>,
}

// Fails with a building.Problem if a gap can't be filled. The gaps come last, since an estimate can
// depend on the heat from neighbors and saved by shelter.
pub fn of(building: Building) -> Heat {
  proved require building.is_valid()
  claim if is_fully_metered(building) { succeeds }
  claim if succeeds {
    result.has_flows_of(building) and result.has_readings_of(building)
  }

  apartments = building.apartments
  demands = season.demands(building.months, building.rules)
  transfers = walls.transfers(building.walls, apartments, demands)
  drawn = walls.heat_drawn(apartments, transfers)
  sheltered = exposure.heat_saved(apartments, demands)

  prove walls.hours_of(demands) == heating_hours(building)

  spared = List.filled_by(apartments.size, at => drawn[at] + sheltered[at])
  readings = meters.fill_gaps(apartments, demands, spared)
  metered = readings.map(months => months.sum(reading => reading.kwh))

  Heat { demands, transfers, drawn, sheltered, readings, metered }
}

// What walls.stet and exposure.stet claim, for the whole building.
pub spec fn Heat.has_flows_of(self, building: Building) -> Bool {
  apartments = building.apartments
  @transfers.size == building.walls.size
    and @drawn.size == apartments.size
    and @sheltered.size == apartments.size
    and @drawn.sum(kwh => kwh.units) == 0
    and @sheltered.sum(kwh => kwh.units) == 0
    and every at, wall in building.walls {
      walls.joins(@transfers[at], wall.between.0, wall.between.1)
        and (not walls.is_level(wall, apartments) or @transfers[at].kwh == 0)
        and walls.is_walls_flow(@transfers[at], wall, apartments, heating_hours(building))
    }
    and every transfer in @transfers { not walls.is_uphill(transfer, apartments) }
    and every at, apartment in apartments {
      @drawn[at].units == walls.net_drawn(@transfers, apartment.name)
        and exposure.is_on_its_side(@sheltered[at], apartment, apartments)
    }
}

// What meters.stet claims, for the whole building.
pub spec fn Heat.has_readings_of(self, building: Building) -> Bool {
  (apartments, cold) = (building.apartments, degree_hours(building))
  season.degree_hours_of(@demands) == cold
    and @drawn.size == apartments.size
    and @sheltered.size == apartments.size
    and @readings.size == apartments.size
    and @metered.size == apartments.size
    and every at, apartment in apartments {
      spared = @drawn[at].units + @sheltered[at].units
      meters.is_faithful(@readings[at], apartment.heat_kwh)
        and meters.are_estimated(@readings[at], apartment, spared, apartments, cold)
        and @metered[at].units == @readings[at].sum(reading => reading.kwh.units)
    }
    and if meters.recorded_nothing(apartments) {
      every kwh in @metered { kwh == 0 }
    }
}

pub spec fn is_fully_metered(building: Building) -> Bool {
  every apartment in building.apartments {
    every at in 0..min(apartment.heat_kwh.size, building.months.size) {
      apartment.heat_kwh[at] is not none
        or building.months[at].outdoor_c >= building.rules.heating_below_c
    }
  }
}

pub spec fn heating_hours(building: Building) -> [Int] {
  building.months.map(month => season.heating_hours(month, building.rules))
}

pub spec fn degree_hours(building: Building) -> [Int] {
  building.months.map(month => season.heating_degree_hours(month, building.rules))
}
