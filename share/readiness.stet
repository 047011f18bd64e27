// What a form has to satisfy before it's released. The server refuses a release by this, and the
// page shows it as a checklist.
import ./consent
import ./interview { Route, Step }
import ./question { can_follow, Question }

pub table Condition | title: Str                                  | refusal: Str {
  has_questions     | "The form has questions"                    | "This form has no questions yet."
  consent           | "Every route to a sensitive question passes a yes to a consent that it names" | "A route reaches a sensitive question without a yes to a consent that it names."
  skips             | "Every skip leads somewhere"                | "An answer skips to a question that has been removed."
  approvals         | "Every question that needs approval has it" | "A question still needs the officer's approval."
}

pub fn Condition.is_met(self, questions: [Question]) -> Bool {
  match self {
    :has_questions => not questions.is_empty()
    :consent => consent.is_always_asked(questions)
    :skips => broken_skips(questions).is_empty()
    :approvals => questions.all(one => one.review is :not_needed | :approved(_))
  }
}

pub fn first_unmet(questions: [Question]) -> Condition? {
  // A form that passes never asks a sensitive question without consent, or one that isn't approved.
  claim if result is none {
    every to in 0..questions.size {
      every route: Route { not consent.is_bypass(questions, route, to) }
    }
  }

  claim if result is none {
    every one in questions { one.content.kind is :ordinary or one.review is :approved(_) }
  }

  // It passes if, and only if, all four conditions hold.
  claim (result is none)
    == (questions.size > 0
      and consent.is_always_asked(questions)
      and all_skips_work(questions)
      and every one in questions { one.review is :not_needed | :approved(_) })

  Condition.all.first_where(condition => not condition.is_met(questions))
}

pub spec fn all_skips_work(questions: [Question]) -> Bool {
  every at in 0..questions.size { skips_work(questions, at) }
}

pub spec fn skips_work(questions: [Question], at: Size) -> Bool {
  require at < questions.size

  every answer in questions[at].content.answers { can_follow(questions, at, answer.skip) }
}

pub fn broken_skips(questions: [Question]) -> List<Step> {
  claim result.is_empty() == all_skips_work(questions)

  var broken = List<Step>()
  for at, one in questions {
    for answer, choice in one.content.answers {
      invariant broken.is_empty()
        == ((every earlier in 0..at { skips_work(questions, earlier) })
          and every i in 0..answer { can_follow(questions, at, one.content.answers[i].skip) })

      if not can_follow(questions, at, choice.skip) { broken.push(Step { at, answer }) }
    }
  }

  broken
}
