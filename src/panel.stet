// The rules that each panel follows. A survey crosses the wall three times:
//
// 1. Coordinates spread from the anchor. A panel takes its own from the first neighbor to offer
//    some, which becomes its upstream.
// 2. Findings flow back. A panel reports upstream once it has heard from every neighbor.
// 3. The anchor's findings cover the whole wall, and it sends their outline out again.
//
// A panel that reboots, or senses a change at a connector, leaves its survey and declares it void.
// That spreads to the anchor, which starts a greater one.
import ./geometry { Bounds, Connector, Pose, origin }
import ./messages { Contact, End, Entry, Findings, Fix, Message, Outline, Serial, Survey }
import ./pixels { Pixel, Resolution }

// Any message may be lost, so a panel repeats itself after this many ticks.
const repeat_interval = 4

// The anchor starts again if a survey takes this many ticks. It doubles the limit each time, so
// that a large or slow wall gets to finish.
const first_patience = 256

// All that a panel needs to show its part of the picture.
pub type View { pub readonly fix: Fix, pub readonly outline: Outline }
  // A panel never combines coordinates and an outline from different surveys.
  claim @fix.survey == @outline.survey

pub fn View.position(self, pixel: Pixel, resolution: Resolution) -> Pixel {
  // So all that pixels.stet proves holds for a view's own pose and outline.
  claim result == pixels.position(pixel, @fix.pose, @outline.bounds, resolution)
  claim if pixels.is_on_panel(pixel, resolution) and @outline.bounds.has(@fix.pose.cell) {
    0 <= result.x < @outline.bounds.columns() * resolution
      and 0 <= result.y < @outline.bounds.rows() * resolution
  }

  pixels.position(pixel, @fix.pose, @outline.bounds, resolution)
}

// Returns the same part of a picture that's turned clockwise. Only the drawing needs this, since no
// panel is told which way is up.
pub fn View.turned(self, quarters: Int) -> View {
  View {
    fix: Fix { ..@fix, pose: @fix.pose.turned(quarters) },
    outline: Outline { ..@outline, bounds: @outline.bounds.turned(quarters) },
  }
}

// What a neighbor has said in this survey. Only a downstream one has findings.
pub data Heard { contact: Contact, findings: Frozen<Findings>? }

// A panel's progress in one survey.
pub data Work {
  fix: Fix,
  upstream: Contact?,
  heard: [Heard?; 4] = [none, none, none, none],
  findings: Frozen<Findings>? = none,
  age: Int = 0,  // in ticks, which only the anchor counts
}

pub type Panel {
  pub readonly serial: Serial,

  // The neighbor's connector that each of its own meets.
  pub readonly links: [Connector?; 4] = [none; 4],
  pub readonly is_anchor: Bool,

  // The greatest survey that it has heard of.
  pub readonly survey: Survey = Survey { number: 0, anchor: 0 },
  pub readonly work: Work? = none,

  // This stays until a later survey finishes, so that the wall doesn't blink.
  pub readonly view: View? = none,
  ticks_to_speak: Size = 0,
  patience: Int = first_patience,
}
  claim if @work is some(work) { work.fix.survey == @survey }
  claim if @view is some(view) { view.fix.survey <= @survey }
  claim if @work is some(work) and @view?.fix.survey == @survey { @view?.fix == work.fix }
  claim if @work is some(work) {
    is_grounded(work.fix, work.upstream, @serial, @is_anchor, @links)
  }

  // It hears only where it has a neighbor, and has findings only once it has heard from them all.
  claim if @work is some(work) {
    every index in 0..4 {
      if work.heard[index] is some(heard) {
        Int(heard.contact.near) == index and @links[index] is not none
      } else {
        @links[index] is none or work.findings is none
      }
    }
  }

  claim if @work is some(work) and work.findings is some(findings) {
    work.sums_up_to(@serial, findings.entries())
  }

  // A panel never goes back to an earlier survey, and gets coordinates at most once in each.
  claim every method { @survey >= old @survey }
  claim every method {
    @survey > old @survey or @work is none or @work?.fix == (old @work)?.fix
  }

  claim every method { stands_by(old self, self) }

  // Unless it loses power, it keeps its picture until a later survey gives it another.
  claim every method except [reboot] { keeps_picture(old @view, @view) }

// The anchor is at the origin of its own survey, and any other panel touches its upstream.
spec fn is_grounded(
  fix: Fix,
  upstream: Contact?,
  serial: Serial,
  is_anchor: Bool,
  links: [Connector?; 4],
) -> Bool {
  contact = upstream else return is_anchor and fix.pose == origin and fix.survey.anchor == serial
  not is_anchor
    and links[Int(contact.near)] is some(far)
    and geometry.touch(contact.pose, far, fix.pose, contact.near)
}

// For as long as a panel stays in a survey, it takes back nothing that it could have said there.
pub spec fn stands_by(before: Panel, after: Panel) -> Bool {
  if after.survey != before.survey { return after.survey > before.survey }
  now = after.work else return true
  before.work is some(then)
    and now.fix == then.fix
    and now.upstream == then.upstream
    and (then.findings is none or now.findings == then.findings)
}

spec fn keeps_picture(before: View?, after: View?) -> Bool {
  shown = before else return true
  after is some(view) and (view == shown or view.fix.survey > shown.fix.survey)
}

pub fn Panel.new(serial: Serial, is_anchor: Bool = false) -> Panel { Panel { serial, is_anchor } }

// How far a panel has come in the greatest survey that it has heard of.
pub type Phase = lost | surveying | lit

pub fn Panel.phase(self) -> Phase {
  if @work is none { :lost } else if @view?.fix.survey == @survey { :lit } else { :surveying }
}

// Returns what the panel has gathered. The anchor's findings cover the whole wall.
pub fn Panel.findings(self) -> Frozen<Findings>? { (try @work).findings }

// Tells the panel which of a neighbor's connectors `near` now meets.
pub fn Panel.sense(edit self, near: Connector, far: Connector?) {
  claim @phase() == :lost

  @leave_survey()
  @links[Int(near)] = far
}

pub fn Panel.set_anchor(edit self, is_anchor: Bool) {
  @leave_survey()
  @is_anchor = is_anchor
}

// The survey's name is all that a panel keeps in flash. Without it, a panel that was moved could
// rejoin an old survey in its new place, and an anchor could use a name twice.
pub fn Panel.reboot(edit self) {
  claim @phase() == :lost and @view is none

  self = Panel { serial: @serial, links: @links, is_anchor: @is_anchor, survey: @survey }
}

// Whether `message`, arriving on `near`, is an offer that leads to exactly these coordinates.
spec fn offers(message: Message, near: Connector, link: Connector?, fix: Fix) -> Bool {
  message is :placed(_, theirs)
    and link is some(far)
    and fix.survey == theirs.survey
    and geometry.touch(theirs.pose, far, fix.pose, near)
}

pub fn Panel.receive(edit self, near: Connector, message: Message) {
  // A late message from an earlier survey changes nothing.
  claim if message.survey() < old @survey { identical(self, old self) }

  // New coordinates come from an offer in the survey that they name.
  claim if @work is some(work) and (old @work)?.fix != work.fix {
    offers(message, near, @links[Int(near)], work.fix)
  }

  // A new view has the coordinates that the panel held and the outline that it was sent, so neither
  // can be relabeled to satisfy View's claim.
  claim if @view != old @view {
    @view is some(view) and (old @work)?.fix == view.fix and message == :finished(view.outline)
  }

  far = @links[Int(near)] else return
  survey = message.survey()
  if survey < @survey { return }
  if survey > @survey {
    if message is :placed(from, fix) and not @is_anchor {
      @join(survey, fix.pose.across(far, near), Contact { near, far: from, pose: fix.pose })
    } else {
      // It can't take part in that survey, so it asks for a greater one.
      @leave_survey()
      @survey = survey
    }
  }

  match message {
    :placed(from, fix) => @hear(Contact { near, far: from, pose: fix.pose }, none)
    :gathered(from, fix, findings) => @hear(Contact { near, far: from, pose: fix.pose }, findings)
    :finished(outline) => @light(outline)
    :void(_) => if @work is not none { @leave_survey() }
  }
}

// Lets one tick pass. Returns the messages to send, each with the connector that it leaves by.
pub fn Panel.tick(edit self) -> List<(Connector, Message)> {
  // Only the anchor makes an outline, and it does so from its findings in the current survey.
  claim if @view != old @view {
    @is_anchor
      and @view is some(view)
      and @work?.fix == view.fix
      and @findings()?.bounds == view.outline.bounds
  }

  // Time alone tells it nothing of its neighbors.
  claim if @work is some(work) {
    if @survey == old @survey {
      (old @work)?.heard == work.heard
    } else {
      work.upstream is none and work.heard == [none, none, none, none]
    }
  }

  if @is_anchor { @lead() }
  @gather()
  if @ticks_to_speak > 0 {
    @ticks_to_speak -= 1
    return []
  }

  @ticks_to_speak = repeat_interval - 1
  Connector.all.filter_map(near => (near, try @message_for(near)))
}

fn Panel.message_for(self, near: Connector) -> Message? {
  // All that a panel says carries the name of the survey that it came from.
  claim if result is some(message) { message.survey() == @survey }
  claim if result is some(:placed(_, fix) | :gathered(_, fix, _)) { @work?.fix == fix }
  claim if result is some(:finished(outline)) { @view?.outline == outline }

  if @links[Int(near)] is none { return none }
  work = @work else return :void(@survey)
  if @view is some(view) and view.fix.survey == @survey { return :finished(view.outline) }

  from = End { panel: @serial, connector: near }
  if work.upstream?.near != near { return :placed(from, work.fix) }

  // Staying silent until then is what makes the upstream panel wait for these findings.
  :gathered(from, work.fix, try work.findings)
}

// Starts a survey if the last one is void, or has stalled.
fn Panel.lead(edit self) {
  proved require @is_anchor

  if @phase() == :lit { return }
  if edit @work is some(work) {
    work.age += 1
    if work.age < @patience { return }
    @patience *= 2
  }

  @join(Survey { number: @survey.number + 1, anchor: @serial }, origin, none)
}

fn Panel.leave_survey(edit self) {
  @work = none
  @ticks_to_speak = 0
}

fn Panel.join(edit self, survey: Survey, pose: Pose, upstream: Contact?) {
  proved require survey > @survey,
    is_grounded(Fix { survey, pose }, upstream, @serial, @is_anchor, @links)

  @survey = survey
  @work = Work { fix: Fix { survey, pose }, upstream }
  @ticks_to_speak = 0
}

// A neighbor says the same thing all through a survey, so the first copy is enough.
fn Panel.hear(edit self, contact: Contact, take findings: Frozen<Findings>?) {
  proved require @links[Int(contact.near)] is not none

  edit work = @work else return
  edit heard = work.heard[Int(contact.near)]
  if heard is none { heard = Heard { contact, findings } }
}

// Sums up the panel's findings, once it has heard from every neighbor.
fn Panel.gather(edit self) {
  claim @survey == old @survey and @work?.heard == (old @work)?.heard

  edit work = @work else return
  if work.findings is not none { return }
  for index, link in @links {
    if link is not none and work.heard[index] is none { return }
  }

  findings = work.sum_up(@serial)
  outline = Outline { survey: @survey, bounds: findings.bounds }
  work.findings = Frozen.of(findings)
  @ticks_to_speak = 0
  if @is_anchor { @light(outline) }
}

// The panel's own entry comes first, and then all that its neighbors reported, once each.
pub spec fn Work.sums_up_to(self, panel: Serial, entries: [Frozen<Entry>]) -> Bool {
  entries.first() is some(own)
    and own.panel == panel
    and own.pose == @fix.pose
    and own.upstream == @upstream
    and own.contacts == @heard.filter_map(heard => heard?.contact)
    and entries[1..] == @heard.flat_map(heard => reported_entries(heard))
}

pub spec fn reported_entries(heard: Heard?) -> [Frozen<Entry>] {
  if heard is some(Heard { findings: some(findings), .. }) { findings.entries() } else { [] }
}

fn Work.sum_up(self, panel: Serial) -> Findings {
  claim @sums_up_to(panel, result.entries())

  contacts = @heard.filter_map(heard => heard?.contact)
  entry = Entry { panel, pose: @fix.pose, upstream: @upstream, contacts }
  var findings = Findings(entry)
  spec own = findings.entries()
  for index, heard in @heard {
    invariant findings.entries() == own + @heard[..index].flat_map(each => reported_entries(each))

    some(Heard { findings: some(downstream), .. }) = heard else continue
    findings.add(downstream.value)
  }

  findings
}

fn Panel.light(edit self, outline: Outline) {
  proved require outline.survey == @survey

  if @work is some(work) and @phase() == :surveying {
    @view = View { fix: work.fix, outline }
    @ticks_to_speak = 0
  }
}
