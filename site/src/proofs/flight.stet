// Why `could_toss` accepts every toss that she really makes.
part of flight

proof fn sway_stays_in_range(kind: Kind, child: Cell, aim: Point, tosses_made: Size, seconds: F64) {
  require is_on_grid(child) and left_limit <= aim.x <= right_limit
  require 0 <= aim.y - child.center().y <= handling(kind).range
  claim swayed(kind, child, aim, tosses_made, seconds).y
    <= child.center().y + longest_flight(kind, tosses_made)

  sways_most_at_full_range(kind, aim.y - child.center().y, tosses_made)
}

proof fn sways_most_at_full_range(kind: Kind, distance: Int, tosses_made: Size) {
  require 0 <= distance <= handling(kind).range
  claim sway_size(kind, distance, tosses_made)
    <= sway_size(kind, handling(kind).range, tosses_made) + 0.01
}

proof fn skids_can_be_retraced(kind: Kind, child: Cell, aim: Point, tosses_made: Size, luck: Luck) {
  require is_on_grid(child) and aim.y <= child.center().y + longest_flight(kind, tosses_made)

  spec flight = launch(kind, child, aim, luck)
  claim is_on_sidewalk_ahead(flight.marker.center, child)
    and could_toss_with(flight.marker, child, tosses_made, luck)

  spec (start, landing, rest) = (flight.start, flight.landing, flight.marker.center)
  spec skid = handling(kind).slide * skid_percentage(kind, luck)
  spec curl = (landing.y - start.y) * handling(kind).curl * skid_percentage(kind, luck)
  prove is_on_sidewalk_ahead(rest, child)
  spec found = skid_start(flight.marker, child, luck)
  length_comes_back(landing.y - start.y, skid)
  prove found.y == landing.y
  width_is_bracketed(rest.x - start.x, skid, curl)
  prove found.x - start.x == ((rest.x - start.x) * 10_000 - curl).floor_div(10_000 + skid)

  // Of the two landings that are tried, the one on the real landing's side ends in the same place.
  spec tried = Point { ..found, x: if landing.x <= found.x { found.x } else { found.x + 1 } }
  spec on_sidewalk = tried.x.clamp(left_limit, right_limit)
  skids_keep_order(landing.x - start.x, on_sidewalk - start.x, skid, curl)
  skids_keep_order(on_sidewalk - start.x, tried.x - start.x, skid, curl)
  prove rest.x
    == (start.x + skidded(landing.x - start.x, skid, curl)).clamp(left_limit, right_limit)
  prove launch(kind, child, tried, luck).marker.center.x
    == (start.x + skidded(on_sidewalk - start.x, skid, curl)).clamp(left_limit, right_limit)
  prove launch(kind, child, tried, luck).marker == flight.marker
  prove found.y - start.y <= longest_flight(kind, tosses_made)
  either_landing_will_do(flight.marker, child, tosses_made, luck, tried)
}

proof fn either_landing_will_do(
  marker: Marker,
  child: Cell,
  tosses_made: Size,
  luck: Luck,
  landing: Point,
) {
  require is_on_grid(child) and is_on_sidewalk_ahead(marker.center, child)
  require landing.y == skid_start(marker, child, luck).y
    and 0 <= landing.x - skid_start(marker, child, luck).x <= 1
  require landing.y - child.center().y <= longest_flight(marker.kind, tosses_made)
  require launch(marker.kind, child, landing, luck).marker == marker
  claim could_toss_with(marker, child, tosses_made, luck)
}

spec fn skidded(across: Int, skid: Int, curl: Int) -> Int {
  across + (across * skid + curl) / 10_000
}

proof fn length_comes_back(along: Int, skid: Int) {
  require along >= 0 and skid >= 0
  claim (skidded(along, skid, 0) * 10_000).ceil_div(10_000 + skid) == along
}

proof fn width_is_bracketed(width: Int, skid: Int, curl: Int) {
  require skid >= 0

  spec across = (width * 10_000 - curl).floor_div(10_000 + skid)
  claim skidded(across, skid, curl) <= width <= skidded(across + 1, skid, curl)
}

proof fn skids_keep_order(first: Int, second: Int, skid: Int, curl: Int) {
  require skid >= 0
  claim if first <= second { skidded(first, skid, curl) <= skidded(second, skid, curl) }
  claim if first >= second { skidded(first, skid, curl) >= skidded(second, skid, curl) }
}
