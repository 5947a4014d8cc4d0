// The squares on the screen where a place that's being carried would fit its claims.
import ./county { County }
import ./geometry { Point }
import ./places { PlaceId }
import ./trials { Fit, Trial }
import ./viewport { Viewport }

// Each spot is where the cursor stops in a square.
pub data Shading { viewport: Viewport, spots: List<(Point, Fit)> }

// A place that has no claims could go anywhere, so nothing is shaded for it.
pub fn Shading.new(county: County, id: PlaceId, viewport: Viewport) -> Shading {
  if not county.claims.any(said => said.names(id)) { return Shading { viewport, spots: [] } }

  trial = Trial(county, id)
  Shading { viewport, spots: viewport.spots().map(spot => (spot, trial.fit(spot))) }
}

pub fn Shading.has(self, fit: Fit) -> Bool { @spots.any(((_, found)) => found == fit) }
