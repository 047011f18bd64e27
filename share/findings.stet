// All that the screens say about a form's routes, worked out from its questions.
import unicode
import ./consent { is_bypass }
import ./interview { duration, leads_to, Route, Step }
import ./question { Question }
import ./readiness { Condition }
import ./timing { best_routes, Timed }

// A route that reaches the sensitive question at the position `to` without consent.
pub data Bypass { key to: Size, route: Route }

// Only `Findings.new` can make one, so no screen can change what it says.
pub type Findings {
  pub readonly longest: Timed,
  pub readonly shortest: Timed,
  pub readonly unreachable: List<Size>,
  pub readonly bypasses: List<Bypass>,
  pub readonly broken_skips: List<Step>,
  pub readonly unapproved: List<Size>,
}

pub fn Findings.new(questions: [Question]) -> Findings {
  // The longest and the shortest are whole interviews, and every other lies between them.
  claim is_interview(questions, result.longest) and is_interview(questions, result.shortest)
  claim every route: Route {
    if leads_to(questions, route, questions.size) {
      result.shortest.seconds <= duration(questions, route) <= result.longest.seconds
    }
  }

  // A question is listed as unreachable just if no route leads to it.
  claim every at in 0..questions.size {
    result.unreachable.has(at) == every route: Route { not leads_to(questions, route, at) }
  }

  // Each bypass is real, and each question that has one is listed.
  claim every bypass in result.bypasses { is_bypass(questions, bypass.route, bypass.to) }
  claim every to in 0..questions.size {
    every route: Route {
      if is_bypass(questions, route, to) { result.bypasses.any(bypass => bypass.to == to) }
    }
  }

  claim result.broken_skips.is_empty() == readiness.all_skips_work(questions)
  claim every at, one in questions {
    result.unapproved.has(at) == (one.review is not :not_needed and one.review is not :approved(_))
  }

  // The screens count these lists, so each has a question at most once.
  claim are_positions(questions, result.unreachable) and are_positions(questions, result.unapproved)
  claim every i in 1..result.bypasses.size { result.bypasses[i - 1].to < result.bypasses[i].to }

  (longest, shortest) = (best_routes(questions, :longest), best_routes(questions, :shortest))
  var bypasses = List<Bypass>()
  for to, found in consent.bypasses(questions) {
    if found is some(route) { bypasses.push(Bypass { to, route }) }
  }

  positions = List<Size>.filled_by(questions.size, at => at)
  Findings {
    longest: longest[questions.size] else panic("every interview ends"),
    shortest: shortest[questions.size] else panic("every interview ends"),
    unreachable: positions.filter(at => longest[at] is none),
    bypasses,
    broken_skips: readiness.broken_skips(questions),
    unapproved: positions.filter(at => questions[at].review is :waiting | :sent_back(_)),
  }
}

pub spec fn is_interview(questions: [Question], timed: Timed) -> Bool {
  leads_to(questions, timed.route, questions.size)
    and timed.seconds == duration(questions, timed.route)
}

spec fn are_positions(questions: [Question], positions: [Size]) -> Bool {
  (every at in positions { at < questions.size })
    and every i in 1..positions.size { positions[i - 1] < positions[i] }
}

// The positions of the questions that keep a condition from being met.
pub fn Findings.culprits(self, condition: Condition) -> List<Size> {
  match condition {
    :has_questions => []
    :consent => @bypasses.map(bypass => bypass.to)
    :skips => Set.of(@broken_skips.map(step => step.at)).keys()
    :approvals => copy @unapproved
  }
}

pub data Share { key team: Text, seconds: Int = 0 }

// How much of a route's time each team takes, with the most first. "Health" and "health " are one.
pub fn shares_of(questions: [Question], route: Route) -> List<Share> {
  var shares = Map<Text, Share>()
  for step in route {
    content = questions[step.at].content
    team = unicode.trim(content.team)
    shares.get_or_insert(unicode.name_key(team), Share { team }).seconds += content.seconds
  }

  shares.values().sorted_by(share => -share.seconds)
}
