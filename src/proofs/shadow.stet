// The algebra behind `blocked_ray_is_shaded`.
part of shadow

proof fn sweep_has(
  solid: Solid,
  low: Int,
  high: Int,
  run: Int,
  start: Int,
  climb: Int,
  parts: Int,
) {
  require parts > 0, solid.base * parts <= climb <= solid.height * parts
  require low * sun.rise * parts
    <= start * sun.rise * parts + climb * run
    <= high * sun.rise * parts
  claim if run >= 0 {
    low * sun.rise - solid.height * run <= start * sun.rise <= high * sun.rise - solid.base * run
  }

  claim if run < 0 {
    low * sun.rise - solid.base * run <= start * sun.rise <= high * sun.rise - solid.height * run
  }
}

proof fn sideways_has(shape: Footprint, ray: Ray, x: Int, y: Int, scale: Int, offset: Int) {
  require scale > 0, shape.has(x, y, scale), offset * scale == x * ray.down - y * ray.right
  claim shape.sideways(ray).low <= offset <= shape.sideways(ray).high

  (left, right) = (x - shape.left * scale, shape.right * scale - x)
  (top, bottom) = (y - shape.top * scale, shape.bottom * scale - y)
  (cut, p, q) = (shape.bevel * scale, ray.down.abs(), ray.right.abs())

  // The ends of the span are at two opposite corners, which depend on where the sun is.
  (near_x, far_x) = if ray.down >= 0 { (left, right) } else { (right, left) }
  (near_y, far_y) = if ray.right >= 0 { (bottom, top) } else { (top, bottom) }
  (a, b) = (shape.left * ray.down, shape.right * ray.down)
  (c, d) = (shape.top * ray.right, shape.bottom * ray.right)

  // How far the point is from each corner, along the axis. Here and below, both corners are spelled
  // out for the reader, though the prover needs less.
  prove near_x * p == x * ray.down - min(a, b) * scale
  prove far_x * p == max(a, b) * scale - x * ray.down
  prove near_y * q == max(c, d) * scale - y * ray.right
  prove far_y * q == y * ray.right - min(c, d) * scale

  // Each bevel keeps the point that much inside its end of the span.
  corner_is_cut(near_x, near_y, cut, p, q)
  corner_is_cut(far_x, far_y, cut, p, q)
  prove (min(a, b) - max(c, d) + shape.bevel * min(p, q)) * scale <= offset * scale
  prove (max(a, b) - min(c, d) - shape.bevel * min(p, q)) * scale >= offset * scale
}

proof fn corner_is_cut(x: Int, y: Int, cut: Int, p: Int, q: Int) {
  require x >= 0, y >= 0, x + y >= cut, p >= 0, q >= 0
  claim x * p + y * q >= cut * min(p, q)
}
