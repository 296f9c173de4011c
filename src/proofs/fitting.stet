part of fitting

proof fn suitable_source_keeps(
  division: Division,
  planes: Planes,
  rays: Rays,
  source: Source,
  x: Coordinate,
  y: Coordinate,
) {
  require planes.all_fit(rays), suits(source, planes, rays, x, y)
  require every index, known in planes.known { division.has_plane(index, known.slack) }
  claim division.source_keeps(source, rays.limits(x, y))

  if source is :plane(number) and number != sky_number {
    own = planes.known[number - 1].slack
    prove own.has(x, y, rays.room(own.plane, x, y)) and division.has_plane(number - 1, own)
  }
}
