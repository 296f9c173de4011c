part of fitting

proof fn suitable_source_keeps(
  division: Division,
  planes: Planes,
  rays: Rays,
  source: Source,
  x: Coordinate,
  y: Coordinate,
) {
  require planes.all_fit(rays), suits(source, planes, rays, x, y)
  require every index, known in planes.known { division.has_plane(index, known.slack) }
  claim division.source_keeps(source, rays.limits(x, y))
}
