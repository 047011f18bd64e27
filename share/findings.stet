// All that the screens say about a form's routes, worked out from its questions.
import unicode
import ./consent
import ./interview { Route, Step }
import ./question { Question }
import ./readiness { Condition }
import ./timing { best_routes, Timed }

// A route that reaches the sensitive question at the position `to` without consent.
pub data Bypass { key to: Size, route: Route }

pub data Findings {
  longest: Timed,
  shortest: Timed,
  unreachable: List<Size>,
  bypasses: List<Bypass>,
  broken_skips: List<Step>,
  unapproved: List<Size>,
}

pub fn Findings.new(questions: [Question]) -> Findings {
  (longest, shortest) = (best_routes(questions, :longest), best_routes(questions, :shortest))
  var bypasses = List<Bypass>()
  for to, found in consent.bypasses(questions) {
    if found is some(route) { bypasses.push(Bypass { to, route }) }
  }

  positions = List<Size>.filled_by(questions.size, at => at)
  Findings {
    longest: longest[questions.size] else panic("every interview ends"),
    shortest: shortest[questions.size] else panic("every interview ends"),
    unreachable: positions.filter(at => longest[at] is none),
    bypasses,
    broken_skips: readiness.broken_skips(questions),
    unapproved: positions.filter(at => questions[at].review is :waiting | :sent_back(_)),
  }
}

// The positions of the questions that keep a condition from being met.
pub fn Findings.culprits(self, condition: Condition) -> List<Size> {
  match condition {
    :has_questions => []
    :consent => @bypasses.map(bypass => bypass.to)
    :skips => Set.of(@broken_skips.map(step => step.at)).keys()
    :approvals => copy @unapproved
  }
}

pub data Share { key team: Text, seconds: Int = 0 }

// How much of a route's time each team takes, with the most first. "Health" and "health " are one.
pub fn shares_of(questions: [Question], route: Route) -> List<Share> {
  var shares = Map<Text, Share>()
  for step in route {
    content = questions[step.at].content
    team = unicode.trim(content.team)
    shares.get_or_insert(unicode.lower(team), Share { team }).seconds += content.seconds
  }

  shares.values().sorted_by(share => -share.seconds)
}
