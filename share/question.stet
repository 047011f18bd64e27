// A multiple-choice question. A field shows the message that follows its `where`.
import unicode

pub const max_answers = 30

pub type Wording = Text
  where not it.is_blank() and it.char_count() <= 1_000,
    "Enter a question of up to 1,000 characters."

pub type Label = Text
  where not it.is_blank() and it.char_count() <= 120, "Enter an answer of up to 120 characters."

pub type Team = Text
  where not it.is_blank() and it.char_count() <= 40, "Enter a team's name, of up to 40 characters."

pub type Seconds = Int where 1 <= it <= 900, "Enter a number of seconds from 1 to 900."

// What a question is called in the results. An author may leave it blank, but it's never saved so.
pub type Column = Text
  where it.is_blank() or is_column_name(it),
    "Enter a letter from a to z, then up to 31 such letters, digits or underscores. It can't be “meta”."

// A tablet keeps its own facts about an interview under "meta".
fn is_column_name(name: Str) -> Bool {
  1 <= name.size <= 32
    and name[0] is 'a'..='z'
    and name.bytes.all(byte => byte is 'a'..='z' | '0'..='9' | '_')
    and name != "meta"
}

pub table Kind | title: Str {
  ordinary     | "Ordinary"
  sensitive    | "Sensitive"
  consent      | "Consent"
}

// Where the interview goes after an answer. `to` has the id of a later question.
pub type Skip = next | to(Text) | end

// `gives_consent` is only its author's tick, which stays when the question's kind changes. To know
// what an answer means, ask `Content.grants_consent` or `Content.refuses_consent`.
// `code` stands for the answer in the results. The server gives it one as it's first saved.
pub data Answer {
  key id: Int,
  label: Label,
  gives_consent: Bool = false,
  skip: Skip = :next,
  code: Int = 0,
}

pub type Answers = List<Answer> where 2 <= it.size <= max_answers, "Give from 2 to 30 answers."

// All that an author writes. `seconds` is their estimate of the time to ask it and get an answer.
// `consents` has the ids of the consent questions that a sensitive question names as covering it.
pub data Content {
  wording: Wording,
  team: Team,
  kind: Kind = :ordinary,
  seconds: Seconds = 20,
  answers: Answers,
  consents: List<Text> = [],
  column: Column = "",
}

// The content as it's saved, so that naming the same consents in another order isn't an edit.
pub fn Content.tidied(self) -> Content {
  Content {
    ..self,
    consents: if @kind is :sensitive { Set.of(@consents).keys().sorted() } else { [] },
  }
}

pub fn Content.names_no_consent(self) -> Bool { @kind is :sensitive and @consents.is_empty() }

// A tick only counts in a consent question, where every other answer is a refusal. The searches'
// claims spell that out for themselves, so they'd notice a mistake in these.
pub fn Content.grants_consent(self, answer: Answer) -> Bool {
  @kind is :consent and answer.gives_consent
}

pub fn Content.refuses_consent(self, answer: Answer) -> Bool {
  @kind is :consent and not answer.gives_consent
}

pub fn Content.code_of(self, answer_id: Int) -> Int? {
  claim if result is some(code) {
    any answer in @answers { answer.id == answer_id and answer.code == code }
  } else {
    every answer in @answers { answer.id != answer_id }
  }

  @answers.first_where(answer => answer.id == answer_id)?.code
}

pub type Note = Text
  where not it.is_blank() and it.char_count() <= 1_000,
    "Say what has to change, in up to 1,000 characters."

// An officer's decision. It has a note if the question was sent back.
pub data Verdict { officer_id: Text, at: Moment, note: Text = "" }

pub type Review = not_needed | waiting | approved(Verdict) | sent_back(Verdict)

// `highest_past_code` is the highest that any of its answers had before its latest edit.
pub data Question {
  key id: Text,
  author_id: Text,
  content: Content,
  review: Review,
  highest_past_code: Int = 0,
} where content.kind is :ordinary or review is not :not_needed

// An unmarked question needs approval too if its author has been sent back in this form.
pub fn Question.new(
  id: Str,
  author_id: Str,
  content: Content,
  was_sent_back: Bool = false,
) -> Question {
  Question {
    id,
    author_id,
    content,
    review: if content.kind is :ordinary and not was_sent_back { :not_needed } else { :waiting },
  }
}

// Cancels any approval. A question that has needed one still does, even if it's no longer marked.
pub fn Question.edited(self, content: Content, was_sent_back: Bool = false) -> Question {
  fresh = Question(@id, @author_id, content, was_sent_back)
  Question {
    ..fresh,
    review: if @review is :not_needed { fresh.review } else { :waiting },
    highest_past_code: @highest_code(),
  }
}

// The highest code that any of its answers has had, even one that has been removed.
pub fn Question.highest_code(self) -> Int {
  // The rule on codes calls this too, so only these would notice a mistake in it.
  claim result >= @highest_past_code and every answer in @content.answers { answer.code <= result }
  claim result == @highest_past_code or any answer in @content.answers { answer.code == result }

  var highest = @highest_past_code
  for answer in @content.answers { highest = max(highest, answer.code) }
  highest
}

// An approval is for one version of a form, since the next may be used somewhere else.
pub fn Question.for_next_version(self) -> Question {
  Question { ..self, review: if @review is :not_needed { :not_needed } else { :waiting } }
}

pub fn Review.verdict(self) -> Verdict? {
  match self {
    :approved(verdict) | :sent_back(verdict) => verdict
    :not_needed | :waiting => none
  }
}

pub fn Content.has_distinct_answers(self) -> Bool {
  // The rule on what's saved calls this too, so only this claim would notice a mistake in it.
  claim result == every i, one in @answers {
    every j, other in @answers {
      i == j
        or (one.id != other.id and unicode.name_key(one.label) != unicode.name_key(other.label))
    }
  }

  labels = Set.of(@answers.map(answer => unicode.name_key(answer.label)))
  ids = Set.of(@answers.map(answer => answer.id))
  min(labels.size, ids.size) == @answers.size
}

// Returns what's wrong with the answers as a whole, in words for their author.
pub fn Content.problem(self) -> Str? {
  claim (result is none)
    == (@has_distinct_answers()
      and (@kind is not :consent
        or ((any one in @answers { one.gives_consent })
          and any one in @answers { not one.gives_consent })))

  if not @has_distinct_answers() { return "Two of the answers are the same." }

  yes_count = @answers.count(answer => answer.gives_consent)
  if @kind is :consent and not (0 < yes_count < @answers.size) {
    return "A consent question needs an answer that gives consent, and one that doesn't."
  }

  none
}

pub fn position_of(questions: [Question], id: Str) -> Size? {
  claim if result is some(at) {
    at < questions.size and questions[at].id == id and questions[..at].all(one => one.id != id)
  } else {
    questions.all(one => one.id != id)
  }

  questions.find_where(question => question.id == id)
}

// Whether a skip from the question at `from` can be followed. It can't if the question that it
// names has been removed, or doesn't come later.
pub fn can_follow(questions: [Question], from: Size, skip: Skip) -> Bool {
  // The routes and their claims both call this, so only these would notice a mistake in it.
  claim if skip is not :to(_) { result }
  claim if skip is :to(id) {
    result
      == ((any at, one in questions { one.id == id and at > from })
        and every at, one in questions { one.id != id or at > from })
  }

  :to(id) = skip else return true
  position_of(questions, id) is some(target) and target > from
}

// The positions of the consent questions that cover the one at `at`. A yes to any of them will do.
pub fn covering(questions: [Question], at: Size) -> List<Size> {
  require at < questions.size

  // An interviewer goes by these, so they have to be the ones that the consent check counts.
  claim every from: Size {
    result.has(from)
      == (from < at
        and questions[from].content.kind is :consent
        and questions[at].content.kind is :sensitive
        and questions[at].content.consents.has(questions[from].id))
  }

  List<Size>.filled_by(at, from => from).filter(from => covers(questions, from, at))
}

pub fn covers(questions: [Question], from: Size, to: Size) -> Bool {
  (asking, asked) = (questions[from], questions[to].content)
  from < to
    and asking.content.kind is :consent
    and asked.kind is :sensitive
    and asked.consents.has(asking.id)
}
