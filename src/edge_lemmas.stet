// Shows that `find_edge` marks the pixels that `is_edge_pixel` describes, and no others.

part of camera

proof fn crack_reaches_edge(pixels: [Pixel], spacing: F64, pixel: Int, crack: Crack) {
  claim if leads_out(pixels, spacing, pixel, crack.length) { is_edge_pixel(pixels, spacing, pixel) }
}

proof fn edge_spreads(pixels: [Pixel], spacing: F64, pixel: Int, other: Int) {
  require are_beside(pixels, spacing, pixel, other), pixels[other].is_broken
  require is_edge_pixel(pixels, spacing, other)
  claim is_edge_pixel(pixels, spacing, pixel)

  prove every crack: Crack {
    if leads_out(pixels, spacing, other, crack.length) { is_edge_pixel(pixels, spacing, pixel) }
  } by {
    crack_reaches_edge(pixels, spacing, pixel, Crack { length: max(crack.length, 0) + 1 })
  }
}

proof fn edge_is_covered(
  pixels: [Pixel],
  spacing: F64,
  neighbors: [List<Size>],
  is_on_edge: [Bool],
) {
  require are_neighbors(pixels, spacing, neighbors), covers_the_edge(pixels, neighbors, is_on_edge)
  claim every pixel, is_on in is_on_edge {
    if is_edge_pixel(pixels, spacing, pixel) { is_on }
  }

  prove every crack: Crack {
    every pixel, is_on in is_on_edge {
      if leads_out(pixels, spacing, pixel, crack.length) { is_on }
    }
  } by {
    cracks_are_covered(pixels, spacing, neighbors, is_on_edge, crack.length)
  }
}

proof fn cracks_are_covered(
  pixels: [Pixel],
  spacing: F64,
  neighbors: [List<Size>],
  is_on_edge: [Bool],
  length: Int,
) {
  require are_neighbors(pixels, spacing, neighbors), covers_the_edge(pixels, neighbors, is_on_edge)
  decreases max(length, 0)
  claim every pixel, is_on in is_on_edge {
    if leads_out(pixels, spacing, pixel, length) { is_on }
  }

  if length > 0 {
    cracks_are_covered(pixels, spacing, neighbors, is_on_edge, length - 1)
  }
}
