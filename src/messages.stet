// What panels say to each other.
import ./geometry { Bounds, Connector, Pose }

pub type Serial = Size

// One end of a cable.
pub data End { panel: Serial, connector: Connector }

pub fn End.rank(self) -> (Int, Int) { (@panel, Int(@connector)) }

pub proof fn one_end_ranks_first(a: End, b: End) {
  claim a == b or a.rank() < b.rank() or b.rank() < a.rank()
}

// Names one attempt to map the wall. A greater survey replaces a lesser one. The anchor's serial
// number keeps two surveys apart if an old anchor and a new one pick the same number.
pub data Survey { number: Int, anchor: Serial }

pub Survey is Ordered

// A panel's coordinates, and the survey that gave them.
pub data Fix { survey: Survey, pose: Pose }

// The wall's outline, and the survey that gathered it.
pub data Outline { survey: Survey, bounds: Bounds }

// What a panel heard on its connector `near`: who's at the far end, and where that panel thinks it
// is.
pub data Contact { near: Connector, far: End, pose: Pose }

// One panel's part in a survey. Its coordinates came through `upstream`, unless it's the anchor.
pub data Entry { panel: Serial, pose: Pose, upstream: Contact?, contacts: List<Contact> }

// A list that shares its parts with the lists that it was joined from. If each panel copied what it
// was sent, a long chain would take memory in proportion to the square of its length.
type Rope = single(Frozen<Entry>) | joined(Frozen<Rope>, Frozen<Rope>)

spec fn Rope.entries(self) -> [Frozen<Entry>] {
  match self {
    :single(entry) => [entry]
    :joined(front, back) => front.entries() + back.entries()
  }
}

// The entries of a panel and of all that got their coordinates through it, with bounds around them.
pub type Findings { pub readonly bounds: Bounds, rope: Frozen<Rope> }
  claim every entry in @entries() { @bounds.has(entry.pose.cell) }

  // The bounds are no larger than they need be, since there's a panel on each of their edges.
  claim any entry in @entries() { entry.pose.cell.x == @bounds.left }
  claim any entry in @entries() { entry.pose.cell.y == @bounds.top }
  claim any entry in @entries() { entry.pose.cell.x == @bounds.right }
  claim any entry in @entries() { entry.pose.cell.y == @bounds.bottom }

pub spec fn Findings.entries(self) -> [Frozen<Entry>] { @rope.entries() }

pub fn Findings.new(take entry: Entry) -> Findings {
  claim result.entries() == [Frozen.of(entry)]

  Findings { bounds: Bounds.around(entry.pose.cell), rope: Frozen.of(:single(Frozen.of(entry))) }
}

pub fn Findings.add(edit self, other: Findings) {
  claim @entries() == (old self).entries() + other.entries()

  @bounds = @bounds.union(other.bounds)
  @rope = Frozen.of(:joined(@rope, other.rope))
}

// A rope is as deep as the wall is long, so this keeps a stack of its own.
pub fn Findings.entry_list(self) -> List<Frozen<Entry>> {
  claim result == @entries()

  var backward = List<Frozen<Entry>>(), pending: List<Frozen<Rope>> = [@rope]
  while pending.pop() is some(rope) {
    invariant pending.flat_map(each => each.entries()) + backward.reversed() == @entries()

    match rope {
      :single(entry) => backward.push(entry)
      :joined(front, back) => pending.extend([front, back])
    }
  }

  backward.reversed()
}

// A message describes its sender's state, so it does no harm when it's repeated.
pub type Message =
  | placed(from: End, Fix)  // offers coordinates
  | gathered(from: End, Fix, Frozen<Findings>)  // reports upstream
  | finished(Outline)  // passes the anchor's outline on
  | void(Survey)  // says that the wall needs a greater survey than this

pub fn Message.survey(self) -> Survey {
  match self {
    :placed(_, fix) | :gathered(_, fix, _) => fix.survey
    :finished(outline) => outline.survey
    :void(survey) => survey
  }
}
