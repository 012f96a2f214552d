// One basin's stations, and the two sums that its index comes from.
import ./day { Offset }
import ./percent { Total }
import ./record { Millimetres, StationId }
import ./station { Doubt, Reason, Pair, Station, Update, reason_fits, is_paired }

pub type Basin {
  pub readonly name: Text,
  pub readonly stations: Map<StationId, Station>,
  current_sum: Total = 0,
  median_sum: Total = 0,
  pub readonly received: ProofOnly<List<Delivery>> = proof_only([]),
}
  // Both sums are over the stations that have a pair, and take each of them once.
  claim @current_sum == @stations.values().sum(each => current_if_paired(each))
  claim @median_sum == @stations.values().sum(each => median_if_paired(each))

  // After any number of updates, a station holds each day's last correction, or else last value,
  // and its nearest withdrawal.
  claim every id, held in @stations { station.holds_last(held, updates_for(id, @received)) }

pub data Delivery { id: StationId, update: Update }
pub data Counted { id: StationId, offset: Offset, doubts: List<Doubt> = [] }
pub data LeftOut { id: StationId, reason: Reason }

// A basin as it was at one moment.
pub data Summary {
  name: Text,
  current_sum: Total,
  median_sum: Total,
  counted: List<Counted>,
  left_out: List<LeftOut>,
}

// What one station adds to each of a basin's sums.
data Share { current: Millimetres, median: Millimetres }

fn share_of(station: Station) -> Share {
  match station.pair() {
    some(pair) => Share { current: pair.current, median: pair.median }
    none => Share { current: 0, median: 0 }
  }
}

pub fn Basin.new(name: Str, members: [StationId]) -> Basin {
  claim result.name == name and result.received.is_empty()
  claim every id: StationId { result.stations.has(id) == members.has(id) }
  claim every _, station in result.stations { station == Station {} }

  var stations = Map<StationId, Station>()
  for id in members { stations[id] = Station {} }
  Basin { name, stations }
}

pub fn Basin.apply(edit self, id: StationId, update: Update) {
  require @stations.has(id)

  claim @name == old @name
  claim @received == old @received + [Delivery { id, update }]
  claim station.has_received((old @stations)[id], @stations[id], update)
  claim every other: StationId {
    other == id or @stations.get(other) == (old @stations).get(other)
  }

  edit held = @stations[id]
  spec earlier = held
  removed = share_of(held)
  held.receive(update)
  proof station.receive_keeps_last(earlier, held, updates_for(id, @received), update)
  added = share_of(held)
  @current_sum += added.current - removed.current
  @median_sum += added.median - removed.median
  @received = proof_only(@received + [Delivery { id, update }])
}

pub fn Basin.summary(self) -> Summary {
  claim result.name == @name
  claim result.current_sum == @current_sum and result.median_sum == @median_sum

  // The stations that are listed as counted are the ones in the sums, and the rest are left out.
  claim result.counted.size + result.left_out.size == @stations.size
  claim every id: StationId {
    result.counted.any(each => each.id == id)
      == (@stations.get(id) is some(station) and is_paired(station))
  }

  // A station is listed with the day that its share of the sums comes from.
  claim every each in result.counted {
    @stations.get(each.id) is some(station) and station.pair()?.offset == each.offset
  }

  claim every each in result.counted {
    @stations.get(each.id) is some(station) and each.doubts == station.doubts(each.offset)
  }

  // A station is left out for the reason that fits it.
  claim every id, station in @stations {
    is_paired(station) or result.left_out.any(each => each.id == id)
  }

  claim every each in result.left_out {
    @stations.get(each.id) is some(station) and reason_fits(station, each.reason)
  }

  var counted = List<Counted>(), left_out = List<LeftOut>()
  for id, station in @stations {
    match station.pair() {
      some(Pair { offset, .. }) =>
        counted.push(Counted { id, offset, doubts: station.doubts(offset) })
      none => left_out.push(LeftOut { id, reason: station.reason_left_out() })
    }
  }

  Summary { name: @name, current_sum: @current_sum, median_sum: @median_sum, counted, left_out }
}

spec fn updates_for(id: StationId, received: [Delivery]) -> [Update] {
  received.filter(each => each.id == id).map(each => each.update)
}

spec fn current_if_paired(station: Station) -> Int { station.pair()?.current else 0 }
spec fn median_if_paired(station: Station) -> Int { station.pair()?.median else 0 }
