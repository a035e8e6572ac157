// A camera's honeycomb of pixels: where they are, which of them touch, and which are on its edge.

part edge_lemmas

// x and y are the pixel's center on the sky, in degrees from where the telescopes point.
pub data Pixel { x: F64, y: F64, is_broken: Bool = false }

// A case that holds a number holds the index of the pixel that's at fault.
pub type BadGeometry =
  | no_pixels
  | bad_spacing
  | bad_position(Size)
  | off_the_honeycomb(Size)
  | no_inside

BadGeometry is Shown {
  fn text(self) -> Text {
    match self {
      :no_pixels => "the camera has no pixels"
      :bad_spacing => "the spacing has to be above 0 and at most {max_offset} degrees"
      :bad_position(pixel) => "pixel {pixel} isn't within {max_offset} degrees of the pointing"
      :off_the_honeycomb(pixel) => "pixel {pixel} isn't on a honeycomb of that spacing"
      :no_inside => "no pixel has six neighbors, so every streak would be cut off"
    }
  }
}

// A camera only sees what's in front of it.
pub const max_offset = 90.0

// In a perfect honeycomb, a pixel's six neighbors are 1 spacing away, and the next ring is 1.73
// away. These bounds leave room for the gaps between a real camera's modules.
const nearest_neighbor = 0.8
const farthest_neighbor = 1.2
const nearest_second_ring = 1.5
const hexagon_sides = 6

// Where a pixel is, without its flag.
pub data Center { x: F64, y: F64 }

// A camera never changes, so several threads may use it at once.
pub type Camera {
  pub readonly centers: List<Center>,
  pub readonly spacing: F64,
  pub readonly neighbors: List<List<Size>>,
  pub readonly is_on_edge: List<Bool>,
  // These are kept apart from the centers, so that a vector loop can read many at once.
  pub readonly is_broken: List<Bool>,
}
  claim @centers.size > 0 and @neighbors.size == @centers.size and @is_broken.size == @centers.size
  claim every around in @neighbors {
    every other in around { other < @centers.size }
  }
  claim every pixel in 0..@centers.size {
    every other in 0..@centers.size {
      @neighbors[pixel].has(other) == are_beside(@pixels(), @spacing, pixel, other)
    }
  }
  // No neighbor is listed twice, which would hide that another is missing.
  claim every around in @neighbors { is_rising(around) }
  claim covers_the_edge(@pixels(), @neighbors, @is_on_edge)
  claim every pixel, is_on in @is_on_edge { is_on == is_edge_pixel(@pixels(), @spacing, pixel) }

// Returns the pixels that the camera was built from, for the claims about its geometry.
pub spec fn Camera.pixels(self) -> [Pixel] {
  range_list(0, min(@centers.size, @is_broken.size))
    .map(at => Pixel { x: @centers[at].x, y: @centers[at].y, is_broken: @is_broken[at] })
}

// Two different pixels are beside each other if their centers are at most 1.2 spacings apart.
// The distance has the same bits both ways, but the prover can't tell, and the proofs about islands
// need neighbors to be mutual.
pub spec fn are_beside(pixels: [Pixel], spacing: F64, a: Int, b: Int) -> Bool {
  a != b
    and 0 <= a < pixels.size
    and 0 <= b < pixels.size
    and squared_distance(pixels[a], pixels[b]) <= (1.2 * spacing) * (1.2 * spacing)
    and squared_distance(pixels[b], pixels[a]) <= (1.2 * spacing) * (1.2 * spacing)
}

pub proof fn neighbors_are_mutual(pixels: [Pixel], spacing: F64, a: Int, b: Int) {
  claim are_beside(pixels, spacing, a, b) == are_beside(pixels, spacing, b, a)
}

spec fn squared_distance(a: Pixel, b: Pixel) -> F64 {
  (a.x - b.x) * (a.x - b.x) + (a.y - b.y) * (a.y - b.y)
}

spec fn neighbor_count(pixels: [Pixel], spacing: F64, pixel: Int) -> Int {
  range_list(0, pixels.size).count(other => are_beside(pixels, spacing, pixel, other))
}

// The geometries that are accepted. These specs write each limit out, so that it can't move with
// the code's constant.
spec fn is_honeycomb(pixels: [Pixel], spacing: F64) -> Bool {
  pixels.size > 0 and 0.0 < spacing <= 90.0 and every at, pixel in pixels {
    pixel.x.abs() <= 90.0 and pixel.y.abs() <= 90.0 and fits_in(pixels, spacing, at)
  }
}

// If every pixel lacked a neighbor, as on a square grid, every streak would be cut off.
spec fn has_inside(pixels: [Pixel], spacing: F64) -> Bool {
  any pixel in 0..pixels.size { neighbor_count(pixels, spacing, pixel) == 6 }
}

// A pixel has one to six neighbors, and no other pixel is at a distance that a honeycomb lacks.
spec fn fits_in(pixels: [Pixel], spacing: F64, pixel: Int) -> Bool {
  0 <= pixel < pixels.size
    and 1 <= neighbor_count(pixels, spacing, pixel) <= 6
    and every other in 0..pixels.size {
      other == pixel or not is_misplaced(pixels, spacing, pixel, other)
    }
}

// A neighbor is misplaced within 0.8 spacings, and any other pixel nearer than 1.5.
spec fn is_misplaced(pixels: [Pixel], spacing: F64, pixel: Int, other: Int) -> Bool {
  if not 0 <= pixel < pixels.size or not 0 <= other < pixels.size { return false }

  apart = squared_distance(pixels[pixel], pixels[other])
  if are_beside(pixels, spacing, pixel, other) {
    apart <= (0.8 * spacing) * (0.8 * spacing)
  } else {
    apart < (1.5 * spacing) * (1.5 * spacing)
  }
}

spec fn is_rising(list: [Size]) -> Bool {
  every at in 1..list.size { list[at - 1] < list[at] }
}

// The edge starts with the pixels that lack a neighbor, and the broken pixels beside those. Light
// that leaves the camera over a broken part of the edge may leave no survivor there, so the edge
// also takes in the pixels behind that part.
pub spec fn is_edge_pixel(pixels: [Pixel], spacing: F64, pixel: Int) -> Bool {
  any crack: Crack { leads_out(pixels, spacing, pixel, crack.length) }
}

// A chain of broken pixels. It's a spec type so that its length has no limit.
spec data Crack { length: Int }

// The pixel starts the edge, or a chain of at most `length` broken pixels runs from beside it and
// ends with one that does.
spec fn leads_out(pixels: [Pixel], spacing: F64, pixel: Int, length: Int) -> Bool {
  decreases max(length, 0)

  starts_edge(pixels, spacing, pixel)
    or (length > 0 and any other in 0..pixels.size {
      are_beside(pixels, spacing, pixel, other)
        and pixels[other].is_broken
        and leads_out(pixels, spacing, other, length - 1)
    })
}

spec fn starts_edge(pixels: [Pixel], spacing: F64, pixel: Int) -> Bool {
  neighbor_count(pixels, spacing, pixel) < 6 or any other in 0..pixels.size {
    are_beside(pixels, spacing, pixel, other)
      and pixels[pixel].is_broken
      and neighbor_count(pixels, spacing, other) < 6
  }
}

spec fn are_neighbors(pixels: [Pixel], spacing: F64, neighbors: [List<Size>]) -> Bool {
  neighbors.size == pixels.size and every pixel, around in neighbors {
    around.size == neighbor_count(pixels, spacing, pixel)
      and (every other in around { other < pixels.size })
      and every other in 0..pixels.size {
        around.has(other) == are_beside(pixels, spacing, pixel, other)
      }
  }
}

// No pixel is left that should be added to the edge.
spec fn covers_the_edge(pixels: [Pixel], neighbors: [List<Size>], is_on_edge: [Bool]) -> Bool {
  neighbors.size == pixels.size
    and is_on_edge.size == pixels.size
    and every pixel, around in neighbors {
      is_on_edge[pixel]
        or (around.size >= 6 and every other in around {
          other < pixels.size
            and not (is_on_edge[other] and pixels[other].is_broken)
            and not (pixels[pixel].is_broken and neighbors[other].size < 6)
        })
    }
}

// Builds a camera from its pixels, in the order that its images list them. `spacing` is the
// distance between the centers of two neighbors, in degrees.
export fn Camera.new(pixels: [Pixel], spacing: F64) -> Camera fails BadGeometry {
  claim succeeds == (is_honeycomb(pixels, spacing) and has_inside(pixels, spacing))
  claim if succeeds {
    identical(result.pixels(), pixels) and identical(result.spacing, spacing)
  }

  if pixels.is_empty() { fail :no_pixels }
  if not 0.0 < spacing <= max_offset { fail :bad_spacing }
  if pixels.find_where(pixel => not is_in_view(pixel)) is some(at) { fail :bad_position(at) }

  var neighbors = List<List<Size>>()
  for pixel in 0..pixels.size { neighbors.push(find_neighbors(pixels, spacing, pixel)) }
  if not neighbors.any(around => around.size == hexagon_sides) { fail :no_inside }

  is_on_edge = find_edge(pixels, spacing, neighbors)
  centers = pixels.map(pixel => Center { x: pixel.x, y: pixel.y })
  is_broken = pixels.map(pixel => pixel.is_broken)
  Camera { centers, spacing, neighbors, is_on_edge, is_broken }
}

// Returns how many charges each of this camera's images has.
export fn Camera.pixel_count(self) -> Size {
  claim result == @pixels().size

  @centers.size
}

// A pixel is lit if it works and its charge is above zero.
pub inline fn Camera.pixel_is_lit(self, charges: [F32], pixel: Size) -> Bool {
  require charges.size == @pixel_count(), pixel < charges.size

  charges[pixel] > 0.0 and not @is_broken[pixel]
}

// This says the same for the claims, so that they don't rely on the code that they check.
pub spec fn is_lit(camera: Camera, charges: [F32], pixel: Int) -> Bool {
  0 <= pixel < min(charges.size, camera.pixel_count())
    and charges[pixel] > 0.0
    and not camera.is_broken[pixel]
}

fn is_in_view(pixel: Pixel) -> Bool { pixel.x.abs() <= max_offset and pixel.y.abs() <= max_offset }

fn find_neighbors(pixels: [Pixel], spacing: F64, pixel: Size) -> List<Size> fails BadGeometry {
  require pixel < pixels.size
  claim succeeds == fits_in(pixels, spacing, pixel)
  claim if succeeds { result.size == neighbor_count(pixels, spacing, pixel) }
  claim if succeeds { is_rising(result) }
  claim if succeeds {
    every other in result { other < pixels.size }
  }

  claim if succeeds {
    every other in 0..pixels.size {
      result.has(other) == are_beside(pixels, spacing, pixel, other)
    }
  }

  (here, reach) = (pixels[pixel], squared(farthest_neighbor * spacing))
  var found = List<Size>()
  for other in 0..pixels.size {
    invariant found.size
      == range_list(0, other).count(done => are_beside(pixels, spacing, pixel, done))

    // Most pixels are far away, so that test comes first.
    apart = squared_gap(here, pixels[other])
    if apart > reach and apart >= squared(nearest_second_ring * spacing) { continue }
    if other == pixel { continue }

    // `are_beside` says why the way back is tested too.
    if apart <= reach and squared_gap(pixels[other], here) <= reach {
      if apart <= squared(nearest_neighbor * spacing) { fail :off_the_honeycomb(pixel) }
      found.push(other)
    } else if apart < squared(nearest_second_ring * spacing) {
      fail :off_the_honeycomb(pixel)
    }
  }

  // A pixel with no neighbor usually means that the spacing is in another unit than the positions.
  if not 1 <= found.size <= hexagon_sides { fail :off_the_honeycomb(pixel) }
  found
}

// Only the claims use `_spacing`.
fn find_edge(pixels: [Pixel], _spacing: F64, neighbors: [List<Size>]) -> List<Bool> {
  proved require are_neighbors(pixels, _spacing, neighbors)
  claim covers_the_edge(pixels, neighbors, result)
  claim every pixel, is_on in result { is_on == is_edge_pixel(pixels, _spacing, pixel) }
  claim terminates

  var is_on_edge = List.filled_by(pixels.size, pixel => is_at_rim(pixels, neighbors, pixel))
  prove every pixel, is_on in is_on_edge {
    if is_on { is_edge_pixel(pixels, _spacing, pixel) }
  } by {
    crack_reaches_edge(pixels, _spacing, pixel, Crack { length: 0 })
  }

  loop {
    decreases is_on_edge.count(is_on => not is_on)

    spec inside = is_on_edge.count(is_on => not is_on)
    var has_grown = false
    for pixel, around in neighbors {
      invariant every at, is_on in is_on_edge { is_on or not starts_edge(pixels, _spacing, at) }
      invariant is_on_edge.count(is_on => not is_on) + Int(has_grown) <= inside
      invariant every at, is_on in is_on_edge {
        if is_on { is_edge_pixel(pixels, _spacing, at) }
      }

      invariant has_grown or every done in 0..pixel {
        is_on_edge[done]
          or every other in neighbors[done] { not (is_on_edge[other] and pixels[other].is_broken) }
      }

      if not is_on_edge[pixel]
          and around.any(other => is_on_edge[other] and pixels[other].is_broken) {
        prove every other in around {
          if is_on_edge[other] and pixels[other].is_broken {
            is_edge_pixel(pixels, _spacing, pixel)
          }
        } by {
          edge_spreads(pixels, _spacing, pixel, other)
        }

        is_on_edge[pixel] = true
        has_grown = true
      }
    }

    if not has_grown {
      proof edge_is_covered(pixels, _spacing, neighbors, is_on_edge)
      return is_on_edge
    }
  }
}

// A broken pixel just inside the rim counts too. It supports no neighbor, so cleaning would zero
// the dim pixels that show a streak reaching the rim there.
inline fn is_at_rim(pixels: [Pixel], neighbors: [List<Size>], pixel: Size) -> Bool {
  neighbors[pixel].size < hexagon_sides
    or (pixels[pixel].is_broken
      and neighbors[pixel].any(other => neighbors[other].size < hexagon_sides))
}

fn squared_gap(a: Pixel, b: Pixel) -> F64 { squared(a.x - b.x) + squared(a.y - b.y) }

fn squared(x: F64) -> F64 { x * x }
