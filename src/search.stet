// Finds how a rule fares on all of a place's paths, without listing them.
//
// The paths that reach a node are sorted into a few states, by all that can still matter to the
// rule, and one path is kept for each. A path's calls don't run in the order that it passes them,
// so each phase is followed from every gap that it might start in. When the path ends, the guesses
// that don't fit together are thrown out.
import ./go_source { Node, Paths, Phase }
import ./rules { Call, Method, Rule }

// The calls that the rule applies to, by position, and whether each counts for this place. One that
// doesn't can make a path follow the rule, but not break it.
pub type Triggers = Map<Size, Bool>

// A path has the last of these that any of its calls has.
pub type Progress = unjudged | answered_uncounted | answered | lacking

fn further(a: Progress, b: Progress) -> Progress {
  if Int(a) < Int(b) { b } else { a }
}

// This stands for the paths that end at one line and fare alike.
pub data Outcome {
  line: Size,
  progress: Progress,
  has_opener: Bool,
  first_lacking: Size?,  // the first call that lacks something on any of them
  trail: Size?,          // the last link of one of them
}

// A node that has calls, and the link for the one before it on a path.
data Link { node: Size, previous: Size? }

// What a trigger would find. An "after" rule is read backward.
type Gap = unopened | empty | filled

// The gaps before and after some calls that run one after another.
data Piece { start: Gap, end: Gap }

data State {
  pieces: [Piece?; 5],  // for each phase that has calls so far
  progress: Progress = :unjudged,
  has_opener: Bool = false,
  stays: Bool,  // This is another guess. Such a path runs nothing that it has put off.
}

data Way { first_lacking: Size?, trail: Size? }
type States = Map<State, Way>

// What some calls do, if they start in one gap.
data Move { piece: Piece, progress: Progress, has_opener: Bool, first_lacking: Size? }

pub type Search {
  paths: read Paths,
  rule: read Rule,
  calls: [Call],
  triggers: read Triggers,
  opener: Method?,
  by_site: Map<Size, List<Size>> = Map(),
  links: List<Link> = [],
  pub readonly outcomes: List<Outcome> = [],
}

pub fn Search.new(
  paths: Paths,
  rule: Rule,
  calls: [Call],
  triggers: Triggers,
  opener: Method?,
) -> Search {
  var search = Search { paths, rule, calls, triggers, opener }
  for at, call in calls {
    search.by_site.get_or_insert(paths.sources[call.step].site, []).push(at)
  }

  search.run()
  search
}

// Most nodes have nothing to do with the rule, and share their states with the one before.
fn Search.run(edit self) {
  var sets = [@first_states()] + List<States>(), set_at = List<Size>()
  paths = @paths
  for at, node in paths.nodes {
    var set = node.from.first().map(from => set_at[from]) else 0
    if node.from.any(from => set_at[from] != set) {
      var joined = States()
      for from in node.from {
        for state, way in sets[set_at[from]] { keep(edit joined, state, way) }
      }

      set = sets.size
      sets.push(joined)
    }

    if node.site is some(site) and @by_site.has(site) {
      sets.push(@pass(at, sets[set]))
      set = sets.size - 1
    }

    set_at.push(set)
    ending = node.ending else continue
    for state, way in sets[set] {
      if state.stays != ending.stays or not state.fits_together() { continue }
      @outcomes.push(Outcome {
        line: ending.line,
        progress: state.progress,
        has_opener: state.has_opener,
        first_lacking: way.first_lacking,
        trail: way.trail,
      })
    }
  }
}

fn Search.first_states(self) -> States {
  (phase, gap): (Phase, Gap) = match @rule.trigger {
    :between(_, _) => (:in_order, :unopened)
    :before(_) => (:in_order, :empty)
    :after(_) => (:cleanup, :empty)
    :together(_) => panic("a combination has no order")
  }

  var start = State { pieces: [none; 5], stays: false }, states = States()
  start.pieces[Int(phase)] = Piece { start: gap, end: gap }
  states[start] = Way { first_lacking: none, trail: none }
  if @rule.trigger is not :after(_) and @paths.nodes.any(node => node.ending?.stays == true) {
    states[State { ..start, stays: true }] = Way { first_lacking: none, trail: none }
  }

  states
}

fn keep(edit states: States, state: State, way: Way) {
  edit kept = states.get_or_insert(state, way)
  kept.first_lacking = earlier(kept.first_lacking, way.first_lacking)
}

fn earlier(a: Size?, b: Size?) -> Size? {
  if a is some(one) and b is some(other) { min(one, other) } else { a else b }
}

fn Search.phase_of(self, call: Size) -> Phase { @paths.sources[@calls[call].step].phase }

// Returns the positions of a node's calls. A call that has failed is only present.
fn Search.calls_at(self, node: Node) -> List<Size> {
  @by_site[node.site else panic("it has calls")].filter(
    at => not node.has_failed or @calls[at].method == @rule.expected
  )
}

fn Search.pass(edit self, node: Size, take states: States) -> States {
  gaps = Gap.all.filter(gap => gap is not :unopened or @rule.trigger is :between(_, _))
  for run in @calls_at(@paths.nodes[node]).chunks_by(at => @phase_of(at)) {
    moves = gaps.map(gap => @move(run, gap, @paths.nodes[node].has_failed))
    states = after_moves(states, moves, @phase_of(run[0]))
  }

  for _, edit way in states {
    @links.push(Link { node, previous: way.trail })
    way.trail = @links.size - 1
  }

  states
}

fn Search.move(self, run: [Size], from: Gap, has_failed: Bool) -> Move {
  is_backward = @rule.trigger is :after(_)
  var gap = from, progress = Progress.unjudged, first_lacking: Size? = none
  for at in if is_backward { run.reversed() } else { copy run } {
    method = @calls[at].method
    if @rule.trigger is :between(first, _) and method == first { gap = :empty }
    if method == @rule.expected and gap is :empty { gap = :filled }

    counts = @triggers.get(at) else continue
    if gap is :filled {
      progress = further(progress, if counts { :answered } else { :answered_uncounted })
    } else if gap is :empty and counts {
      progress = :lacking
      first_lacking = earlier(first_lacking, at)
    }
  }

  Move {
    piece: if is_backward {
      Piece { start: gap, end: from }
    } else {
      Piece { start: from, end: gap }
    },
    progress,
    has_opener: not has_failed and run.any(at => @calls[at].method == @opener),
    first_lacking,
  }
}

fn runs_last_first(phase: Phase) -> Bool { phase is :deferred | :cleanup }

fn after_moves(states: States, moves: [Move], phase: Phase) -> States {
  var next = States()
  for state, way in states {
    if state.stays and phase is not :in_order {
      keep(edit next, state, way)
      continue
    }

    for move in moves {
      piece = match state.pieces[Int(phase)] {
        none => some(move.piece)
        some(known) if runs_last_first(phase) => move.piece.then(known)
        some(known) => known.then(move.piece)
      }

      if piece is none { continue }

      var moved = state
      moved.pieces[Int(phase)] = piece
      moved.progress = further(state.progress, move.progress)
      moved.has_opener = state.has_opener or move.has_opener
      keep(edit next, moved, Way {
        ..way,
        first_lacking: earlier(way.first_lacking, move.first_lacking),
      })
    }
  }

  next
}

fn Piece.then(self, next: Piece) -> Piece? {
  if @end == next.start { Piece { start: @start, end: next.end } } else { none }
}

fn State.fits_together(self) -> Bool {
  var gap: Gap? = none
  for known in @pieces {
    piece = known else continue
    if gap is some(reached) and reached != piece.start { return false }
    gap = piece.end
  }

  true
}

// Returns the call that answers the first trigger that counts, on one of an outcome's paths.
pub fn Search.answer_in(self, outcome: Outcome) -> Call? {
  var passed = List<Size>(), trail = outcome.trail
  while trail is some(link) {
    passed.push(@links[link].node)
    trail = @links[link].previous
  }

  in_order = Phase.all.flat_map(phase => {
    nodes = if runs_last_first(phase) { copy passed } else { passed.reversed() }
    nodes.flat_map(node => @calls_at(@paths.nodes[node]).filter(at => @phase_of(at) == phase))
  })

  calls = in_order.map(at => @calls[at])
  occasions = @rule.occasions(calls)
  first = try occasions.first_where(occasion => @triggers.get(in_order[occasion.at]) == true)
  calls[try first.answer]
}
