// What the scenes share: a small team, and short ways to write and find questions.
import calls { Edit, Seen }
import test_tabs { BrowserTab, css }
import server/scenarios { TestClient }
import ../share/form_details { Details, Title }
import ../share/question {
  Answer, Answers, Content, Kind, Label, Note, Question, Seconds, Skip, Team, Wording,
}
import ./account { signed_in }
import ./downloads
import ./forms { ShownForm }
import ./history
import ./people { invited }
import ./questions { NewQuestion }
import ./releases
import ./reviews

// Cora coordinates, Omar is the officer, and Ann and Bo are authors. They have one empty form.
pub data Office {
  cora: TestClient,
  omar: TestClient,
  ann: TestClient,
  bo: TestClient,
  form_id: Text,
}

pub fn new_office() -> Office {
  cora = signed_in("admin")
  form_id = cora.send(Server.forms.create(Details { title: "Flood survey", target_minutes: 2 }))
  Office {
    cora,
    omar: invited("omar", :officer).0,
    ann: invited("ann").0,
    bo: invited("bo").0,
    form_id,
  }
}

pub fn yes_or_no(
  wording: Wording,
  kind: Kind = :ordinary,
  yes: Skip = :next,
  no: Skip = :next,
  seconds: Seconds = 20,
  team: Team = "Health",
  consents: List<Text> = [],
) -> Content {
  answers: Answers = [
    Answer { id: 1, label: "Yes", gives_consent: kind is :consent, skip: yes },
    Answer { id: 2, label: "No", skip: no },
  ]
  Content { wording, team, kind, seconds, answers, consents }
}

pub fn Office.open(self, person: TestClient, screen: Str) -> BrowserTab {
  person.open_tab("/forms/{@form_id}/{screen}")
}

pub fn Office.add(self, author: TestClient, content: Content, before: Text? = none) -> Text {
  author.send(Server.questions.add(@form_id, NewQuestion { before, content }))
}

pub fn Office.rewrite(self, author: TestClient, id: Str, content: Content) {
  _ = author.send(Server.questions.update(@form_id, id, Edit.of(@question(id).content, content)))
}

pub fn Office.remove(self, author: TestClient, id: Str) {
  author.send(Server.questions.remove(@form_id, Seen.of(@question(id))))
}

pub fn Office.move(self, person: TestClient, id: Str, before: Text?) {
  person.send(Server.questions.move(@form_id, id, before))
}

pub fn Office.hand_over(self, person: TestClient, id: Str, to: Str) {
  person.send(Server.questions.hand_over(@form_id, Seen.of(@question(id)), to))
}

pub fn Office.approve(self, id: Str) {
  @omar.send(Server.reviews.approve(@form_id, Seen.of(@question(id))))
}

pub fn Office.approve_all(self) {
  for one in @questions() {
    if one.review is :waiting { @approve(one.id) }
  }
}

pub fn Office.send_back(self, id: Str, note: Note) {
  @omar.send(Server.reviews.send_back(@form_id, Seen.of(@question(id)), note))
}

pub fn Office.set_details(self, person: TestClient, details: Details) {
  _ = person.send(Server.forms.set_details(@form_id, Edit.of(@shown().details, details)))
}

pub fn Office.discard(self) {
  @cora.send(Server.forms.discard(@form_id, Seen.of(@shown().revision)))
}

pub fn Office.release(self) {
  @cora.send(Server.releases.release(@form_id, Seen.of(@shown().revision)))
}

// Returns the same team, at work on the next version.
pub fn Office.release_and_go_on(self) -> Office {
  @release()
  @next_version()
}

pub fn Office.next_version(self) -> Office {
  Office { ..self, form_id: @cora.send(Server.releases.start_next_version(@form_id)) }
}

// Returns the same team, at work on a new, empty form.
pub fn Office.another_form(self, title: Title = "Other") -> Office {
  Office { ..self, form_id: @cora.send(Server.forms.create(Details { title })) }
}

pub fn Office.download(self) -> Text { @ann.send(Server.downloads.for_tablets(@form_id)) }

pub fn Office.shown(self) -> ShownForm { @cora.send(Server.forms.get(@form_id)) }

pub fn Office.questions(self) -> List<Question> { @shown().items.map(item => copy item.question) }

pub fn Office.wordings(self) -> List<Text> { @questions().map(one => Text(one.content.wording)) }

pub fn Office.columns(self) -> List<Text> { @questions().map(one => Text(one.content.column)) }

pub fn Office.codes(self, id: Str) -> List<Int> { @question(id).content.answers.map(it => it.code) }

pub fn Office.skips(self, id: Str) -> List<Skip> {
  @question(id).content.answers.map(answer => copy answer.skip)
}

// The newest is first.
pub fn Office.history_lines(self) -> List<Text> {
  @ann.send(Server.history.list(@form_id)).entries.map(it => "{it.person}: {it.act} {it.subject}")
}

pub fn Office.waiting(self) -> List<Text> {
  @questions().filter(one => one.review is :waiting).map(one => Text(one.content.wording))
}

pub fn Office.question(self, id: Str) -> Question {
  copy (@questions().first_where(one => one.id == id) else panic("it isn't in the form"))
}

// On Questions, opens the confirmation of a removal, and returns what it says.
pub fn go_to_remove(tab: BrowserTab, number: Str) -> Text {
  tab.click("More for {number}")
  tab.click("Remove")
  tab.texts(css("dialog p")).join(" ")
}
