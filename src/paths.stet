// Says which of a function's sites share a path.
import graph
import ./go_source { Paths }

fn nodes_of(paths: Paths, site: Size) -> List<Size> {
  List<Size>.filled_by(paths.nodes.size, at => at).filter(at => paths.nodes[at].site == site)
}

// Returns the sites that some path passes before this one.
pub fn sites_before(paths: Paths, site: Size) -> Set<Size> {
  starts = nodes_of(paths, site).flat_map(at => copy paths.nodes[at].from)
  earlier = graph.reachable(starts, at => copy paths.nodes[at].from)
  Set.of(earlier.filter_map(at => paths.nodes[at].site))
}

// Returns the sites that are on some path with this one.
pub fn sites_along(paths: Paths, site: Size) -> Set<Size> {
  var sites = sites_before(paths, site), has_passed = List<Bool>()
  for node in paths.nodes {
    is_later = node.site == site or node.from.any(from => has_passed[from])
    has_passed.push(is_later)
    if is_later and node.site is some(later) { sites.add(later) }
  }

  sites
}
