// The diagram of a form's routes, beside what's been found in them.
import icons { Icon }
import ../../share/bypass_cause { answer_to_mend }
import ../../share/bypass_steps { steps_past_consent }
import ../../share/findings { Bypass, shares_of }
import ../../share/interview { Route }
import ../../share/question { Question }
import ../../share/timing { Timed }
import ./diagram { RouteDiagram }
import ./form_layout { FormLayout }
import ./whole_form { WholeForm }
import ./words { needs_text, number, numbers, route_text, time_text }
import ../../src/forms

// What stands out in the diagram. A bypass has the id of the sensitive question that it reaches.
type Highlight = longest | shortest | all_bypasses | bypass(Text)

view RoutesScreen(form_id: Text) at "/forms/{form_id}/routes" in FormLayout {
  live shown = await Server.forms.get(form_id)
  live whole = WholeForm(@shown)
  var chosen = Highlight.all_bypasses
  live highlight = still_there(@chosen, @whole)
  live lit: Route = match @highlight {
    :longest => copy @whole.found.longest.route
    :shortest => copy @whole.found.shortest.route
    :all_bypasses => steps_past_consent(@whole.questions)
    :bypass(id) => bypass_to(id, @whole) else []
  }

  if @whole.questions.is_empty() {
    <p class="empty">"The routes will be drawn here once there are questions."</p>
  } else {
    <div id="diagram" class="with-aside routes">
      <a class="back jump" href="#findings"><Icon name={icons.arrow_down}/>"Consent and length"</a>
      <RouteDiagram whole={@whole} lit={@lit} is_danger={@highlight is :all_bypasses | :bypass(_)}/>
      <aside id="findings">
        <a class="back jump" href="#diagram"><Icon name={icons.arrow_up}/>"Back to the diagram"</a>
        <ConsentCard whole={@whole} highlight={@highlight} on.choose={@chosen = value}/>
        <div class="card stack lengths">
          <h2><Icon name={icons.timer}/>"Length"</h2>
          <LengthChoice
            name="Longest"
            timed={@whole.found.longest}
            is_on={@highlight is :longest}
            on.choose={@chosen = :longest}
          />
          <LengthChoice
            name="Shortest"
            timed={@whole.found.shortest}
            is_on={@highlight is :shortest}
            on.choose={@chosen = :shortest}
          />
          <TeamShares questions={@whole.questions} longest={@whole.found.longest}/>
        </div>
        if not @whole.found.unreachable.is_empty() {
          <div class="card stack unreached">
            <h2 class="warning"><Icon name={icons.route_off}/>"Never asked"</h2>
            <p>"No answer that can be given leads to {numbers(@whole.found.unreachable)}."</p>
          </div>
        }
      </aside>
    </div>
  }
}

// Someone may mend a bypass while it's being shown.
fn still_there(chosen: Highlight, whole: WholeForm) -> Highlight {
  match chosen {
    :all_bypasses | :bypass(_) if whole.found.bypasses.is_empty() => :longest
    :bypass(id) if bypass_to(id, whole) is none => :all_bypasses
    else => chosen
  }
}

fn bypass_to(id: Str, whole: WholeForm) -> Route? {
  bypass = try whole.found.bypasses.first_where(it => whole.questions[it.to].id == id)
  copy bypass.route
}

view ConsentCard(whole: WholeForm, highlight: Highlight, on.choose: Highlight) {
  <div class="card stack bypasses">
    if whole.found.bypasses.is_empty() {
      <h2 class="success"><Icon name={icons.shield_check}/>"Consent comes first"</h2>
      <p>"No route reaches a sensitive question without a yes to a consent that it names."</p>
    } else {
      <h2 class="danger"><Icon name={icons.shield_alert}/>"Consent can be bypassed"</h2>
      <Choice is_on={highlight is :all_bypasses} on.click={on.choose(:all_bypasses)}>
        <b>"Every way past consent"</b>
      </Choice>
      for bypass in whole.found.bypasses {
        id = whole.questions[bypass.to].id
        <Choice is_on={highlight == :bypass(id)} on.click={on.choose(:bypass(id))}>
          <b>"One route to {number(bypass.to)}"</b>
          <small>{route_text(whole.questions, bypass.route, bypass.to)}</small>
          <span class="needs">{needs_text(whole.questions, bypass.to)}</span>
          <Mender whole={whole} bypass={bypass}/>
        </Choice>
      }
    }
  </div>
}

view Mender(whole: WholeForm, bypass: Bypass) {
  <span class="mender">
    if answer_to_mend(whole.questions, bypass.route, bypass.to) is some(step) {
      "To mend: {number(step.at)} “"
      <bdi>{whole.questions[step.at].content.answers[step.answer].label}</bdi>
      "”, by " <bdi>{whole.items[step.at].author}</bdi>
    } else {
      "To mend: {number(bypass.to)}, by " <bdi>{whole.items[bypass.to].author}</bdi>
    }
  </span>
}

view LengthChoice(name: Str, timed: Timed, is_on: Bool, on.choose) {
  <Choice is_on={is_on} on.click={on.choose()}>
    <b>"{name} interview"</b>
    <small>
      "{time_text(timed.seconds)}, {timed.route.size.with_noun("question", "questions")}"
    </small>
  </Choice>
}

view Choice(is_on: Bool, children: view(), ...button) {
  <button class="plain choice" aria-pressed={is_on} ...>children()</button>
}

view TeamShares(questions: [Question], longest: Timed) {
  <h3>"Each team's part of the longest"</h3>
  <ul class="shares">
    for share in shares_of(questions, longest.route) {
      <li>
        <span>{share.team}</span>
        <div class="bar"><div style.width="{share.seconds * 100 / longest.seconds}%"></div></div>
        <small>{time_text(share.seconds)}</small>
      </li>
    }
  </ul>
}
