// Answers questions about all of a function's paths, without listing them.
import graph
import ./go_source { Paths }

fn nodes_of(paths: Paths, site: Size) -> List<Size> {
  List<Size>.filled_by(paths.nodes.size, at => at).filter(at => paths.nodes[at].site == site)
}

// Returns the sites that some path passes before this one.
pub fn sites_before(paths: Paths, site: Size) -> Set<Size> {
  starts = nodes_of(paths, site).flat_map(at => copy paths.nodes[at].from)
  earlier = graph.reachable(starts, at => copy paths.nodes[at].from)
  Set.of(earlier.filter_map(at => paths.nodes[at].site))
}
