part of covering

proof fn earlier_uses_stay(rays: Rays, uses: [Use], added: Use, at: Int, x: Int, y: Int) {
  require at < uses.size
  decreases at
  claim is_in_uses(rays, uses + [added], at, x, y) == is_in_uses(rays, uses, at, x, y)

  if at >= 0 and 0 <= uses[at].previous < at {
    earlier_uses_stay(rays, uses, added, uses[at].previous, x, y)
  }
}
