// What the ledger needs to know about a counted trip.
part of counted

proof fn stops_at_each_end(papers: [Entry]) {
  require evidence.is_in_order(papers)
  require evidence.starts_at_a_stop(papers) and evidence.ends_at_a_stop(papers)

  spec waypoints = evidence.sightings(papers)
  claim waypoints.first() is some(first)
    and waypoints.last() is some(last)
    and first.odometer < last.odometer
    and runs_between(papers, first.odometer, last.odometer)
}

// Nothing about a mile changes from one paper's reading to the next.
pub proof fn miles_are_alike(trip: CountedTrip, from: Int, mile: Int) {
  require from <= mile
  require every paper in trip.route.entries { paper.odometer <= from or mile < paper.odometer }
  claim trip.covers(mile) == trip.covers(from)
  claim trip.state_at(mile) == trip.state_at(from)
  claim trip.day_at(mile) == trip.day_at(from)
}
