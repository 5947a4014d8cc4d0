// Choosing where a bridge or a ferry goes, and leading the roads to it.
import ./county { County }
import ./geometry { Point, squared_distance }
import ./places { PlaceId }
import ./routes { is_within_reach, waters, way_of }

// Returns the nearest point, no further than `radius`, where a road meets a river. If there's none,
// any point on a river will do.
pub fn site_near(county: County, cursor: Point, radius: F64) -> Point? {
  water = waters(county)
  meetings = county.roads.flat_map(road => way_of(county, road).meetings(water))
  nearest(meetings, cursor, radius)
    else nearest(water.map(leg => leg.nearest(cursor)), cursor, radius)
}

fn nearest(points: [Point], to: Point, radius: F64) -> Point? {
  near = points.filter(point => F64(squared_distance(point, to)) <= radius * radius)
  near.min_by(point => squared_distance(point, to))
}

// Returns the place that's close enough to a site to have its bridge, so that no new one is needed.
pub fn place_beside(county: County, site: Point) -> PlaceId? {
  near = county.places.keys().filter(id => is_within_reach(county.place(id).at, site))
  near.min_by(id => squared_distance(county.place(id).at, site))
}

// Makes each road that fords a river beside this place call at it.
pub fn gather_roads(edit county: County, id: PlaceId) {
  water = waters(county)
  site = county.place(id).at
  for index in 0..county.roads.size {
    road = county.roads[index]
    way = way_of(county, road)
    fords = way.meetings(water).filter(at => not way.is_ever_carried_over(at))
    if not road.ends_at(id) and fords.any(at => is_within_reach(site, at)) {
      county.divert_road(index, id)
    }
  }
}
