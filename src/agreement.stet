// Says when a message, or what a panel remembers, is true of the panel that it came from. Each is
// about one survey, and says nothing more once that panel has left it, so no delay makes it false.
import ./geometry { Connector, Pose }
import ./messages { End, Findings, Fix, Message, Outline, Survey }
import ./panel { Panel }

// Whether `sender` could have said this on `connector`. Findings go upstream, and nowhere else.
pub spec fn vouches(
  sender: Panel,
  connector: Connector,
  survey: Survey,
  pose: Pose,
  findings: Frozen<Findings>?,
) -> Bool {
  if sender.survey != survey { return sender.survey > survey }
  work = sender.work else return true
  work.fix.pose == pose
    and if work.upstream?.near == connector {
      findings is not none and findings == work.findings
    } else {
      findings is none
    }
}

// Whether the anchor of the outline's survey gathered just these bounds.
pub spec fn is_gathered(outline: Outline, panels: [Panel]) -> Bool {
  anchor = panels.get(outline.survey.anchor) else return false
  if anchor.survey != outline.survey { return anchor.survey > outline.survey }
  work = anchor.work else return true
  work.findings?.bounds == outline.bounds
}

pub spec fn is_truthful(message: Message, sender: End, panels: [Panel]) -> Bool {
  panel = panels.get(sender.panel) else return false
  match message {
    :placed(from, fix) =>
      from == sender and vouches(panel, sender.connector, fix.survey, fix.pose, none)
    :gathered(from, fix, findings) =>
      from == sender and vouches(panel, sender.connector, fix.survey, fix.pose, findings)
    :finished(outline) => outline.survey <= panel.survey and is_gathered(outline, panels)
    :void(survey) => survey < panel.survey or (survey == panel.survey and panel.work is none)
  }
}

// Whether all that `here` has heard on `near` is true of `there`, at that cable's `far` end.
pub spec fn remembers_truly(here: Panel, near: Connector, there: Panel, far: End) -> Bool {
  work = here.work else return true
  if work.upstream is some(contact) and contact.near == near {
    if not vouches(there, far.connector, here.survey, contact.pose, none) { return false }
  }

  heard = work.heard[Int(near)] else return true
  heard.contact.far == far
    and vouches(there, far.connector, here.survey, heard.contact.pose, heard.findings)
}
