// One basin's stations, and the two sums that its index comes from.
import ./day { Day, Lack, Reading }
import ./percent { Total }
import ./record { Millimetres, StationId }

pub type Basin {
  pub readonly name: Text,
  pub readonly stations: Map<StationId, Day>,
  current_sum: Total = 0,
  median_sum: Total = 0,
  pub readonly received: ProofOnly<List<Delivery>> = proof_only([]),
}
  // Both sums are over the stations that have both values, and take each of them once.
  claim @current_sum == @stations.values().sum(each => current_if_paired(each))
  claim @median_sum == @stations.values().sum(each => median_if_paired(each))

  // However many readings a station has had, it holds its last correction, or else its last value.
  claim every id, held in @stations { day.holds_last(held, readings_for(id, @received)) }

pub data Delivery { id: StationId, reading: Reading }
pub data LeftOut { id: StationId, lack: Lack }

// A basin as it was at one moment.
pub data Summary {
  name: Text,
  current_sum: Total,
  median_sum: Total,
  counted: List<StationId>,
  left_out: List<LeftOut>,
}

// What one station adds to each of a basin's sums.
data Share { current: Millimetres, median: Millimetres }

fn share_of(station: Day) -> Share {
  if station.current is some(current) and station.median is some(median) {
    Share { current: current.millimetres, median: median.millimetres }
  } else {
    Share { current: 0, median: 0 }
  }
}

pub fn Basin.new(name: Str, members: [StationId]) -> Basin {
  claim result.name == name and result.received.is_empty()
  claim every id: StationId { result.stations.has(id) == members.has(id) }
  claim every _, station in result.stations { station == Day {} }

  var stations = Map<StationId, Day>()
  for id in members { stations[id] = Day {} }
  Basin { name, stations }
}

pub fn Basin.apply(edit self, id: StationId, reading: Reading) {
  require @stations.has(id)

  claim @name == old @name
  claim @received == old @received + [Delivery { id, reading }]
  claim @stations[id] == (old @stations)[id].after(reading)
  claim every other: StationId {
    other == id or @stations.get(other) == (old @stations).get(other)
  }

  proof day.after_keeps_last(@stations[id], readings_for(id, @received), reading)
  updated = @stations[id].after(reading)
  removed = share_of(@stations[id])
  added = share_of(updated)
  @stations[id] = updated
  @current_sum += added.current - removed.current
  @median_sum += added.median - removed.median
  @received = proof_only(@received + [Delivery { id, reading }])
}

pub fn Basin.summary(self) -> Summary {
  claim result.name == @name
  claim result.current_sum == @current_sum and result.median_sum == @median_sum

  // The stations that are listed as counted are the ones in the sums, and the rest are left out.
  claim result.counted.size + result.left_out.size == @stations.size
  claim every id: StationId {
    result.counted.has(id) == (@stations.get(id) is some(station) and is_paired(station))
  }

  // A station is left out for just the values that it's missing.
  claim every id, station in @stations {
    is_paired(station) or result.left_out.any(each => each.id == id)
  }

  claim every each in result.left_out {
    @stations.get(each.id) is some(station) and is_missing(station, each.lack)
  }

  var counted = List<StationId>(), left_out = List<LeftOut>()
  for id, station in @stations {
    match station.lack() {
      none => counted.push(id)
      some(lack) => left_out.push(LeftOut { id, lack })
    }
  }

  Summary { name: @name, current_sum: @current_sum, median_sum: @median_sum, counted, left_out }
}

spec fn readings_for(id: StationId, received: [Delivery]) -> [Reading] {
  received.filter(each => each.id == id).map(each => each.reading)
}

spec fn is_paired(station: Day) -> Bool {
  station.current is not none and station.median is not none
}

spec fn is_missing(station: Day, lack: Lack) -> Bool {
  match lack {
    :current => station.current is none and station.median is not none
    :median => station.current is not none and station.median is none
    :both => station.current is none and station.median is none
  }
}

spec fn current_if_paired(station: Day) -> Int {
  if is_paired(station) and station.current is some(reading) { reading.millimetres } else { 0 }
}

spec fn median_if_paired(station: Day) -> Int {
  if is_paired(station) and station.median is some(reading) { reading.millimetres } else { 0 }
}
