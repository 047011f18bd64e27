// The checklist that a form has to pass, and the coordinator's button.
import icons { Icon }
import locale
import router
import widgets/dialog
import ../../share/findings { Findings }
import ../../share/readiness { Condition }
import ../../src/forms { ShownForm, ShownRelease }
import ../../src/releases
import ./form_layout { FormLayout }
import ./sign_off
import ./whole_form { WholeForm }
import ./words { needs_text, number, numbers, shortened, time_text }

view ReleaseScreen(form_id: Text) at "/forms/{form_id}/release" in FormLayout {
  live shown = await Server.forms.get(form_id)
  live whole = WholeForm(@shown)
  live unmet = Condition.all.filter(condition => not condition.is_met(@whole.questions))
  live cautions = cautions_for(@shown, @whole.found)

  <div class="with-aside">
    <ul class="checklist">
      for condition in Condition.all key condition {
        <CheckRow whole={@whole} condition={condition} is_met={not @unmet.has(condition)}/>
      }
      for caution in @cautions {
        <li class="caution">
          <Icon name={icons.triangle_alert}/>
          <div><h3>{caution}</h3><small>"This doesn't stop a release."</small></div>
        </li>
      }
    </ul>
    <aside>
      if @shown.release is some(release) {
        <ReleasedCard shown={@shown} release={release}/>
      } else {
        <DraftCard shown={@shown} unmet_count={@unmet.size} cautions={@cautions}/>
      }
    </aside>
  </div>
}

fn cautions_for(shown: ShownForm, found: Findings) -> List<Text> {
  var cautions = List<Text>()
  over = found.longest.seconds - shown.details.target_minutes * 60
  if over > 0 {
    cautions.push("The longest interview is {time_text(over)} over its target.")
  }

  if not found.unreachable.is_empty() {
    cautions.push("{numbers(found.unreachable)} will never be asked.")
  }

  cautions
}

view CheckRow(whole: WholeForm, condition: Condition, is_met: Bool) {
  <li class={if is_met { "met" } else { "unmet" }}>
    <Icon name={if is_met { icons.circle_check } else { icons.circle_x }}/>
    <div>
      <h3>{condition.title}</h3>
      <span class="sr-only">
        if is_met { "Yes." } else { "Not yet." }
      </span>
      for at in whole.found.culprits(condition) {
        item = whole.items[at]
        <p>
          <a href="/forms/{whole.id}/questions#q-{item.question.id}">{number(at)}</a>
          " {shortened(item.question.content.wording)} "
          <small>{item.author}</small>
          if condition is :consent {
            <span class="needs">{needs_text(whole.questions, at)}</span>
          }
        </p>
      }
    </div>
    if not is_met and condition is :consent {
      <a class="button small" href="/forms/{whole.id}/routes">"See the routes"</a>
    }
    if not is_met and condition is :approvals {
      <a class="button small" href="/forms/{whole.id}/approvals">"See the queue"</a>
    }
  </li>
}

view DraftCard(shown: ShownForm, unmet_count: Int, cautions: [Text]) {
  <div class="card stack roomy">
    <h2>
      if unmet_count == 0 { "Ready to release" } else { "Not ready yet" }
    </h2>
    if unmet_count > 0 {
      <p>"{unmet_count.with_noun("check has", "checks have")} still to pass."</p>
    }
    <p class="muted">"Once a coordinator has released a form, nobody can change it."</p>
    if shown.actions.has(:release) {
      <button
        class="primary"
        disabled={unmet_count > 0}
        on.click={
          detail = "It can never be changed afterward. {cautions.join(" ")}"
          if await dialog.confirm("Release this form?", detail, accept: "Release it") {
            await sign_off.release(shown.id)
          }
        }
      >
        <Icon name={icons.lock}/>"Release form"
      </button>
    }
  </div>
}

view ReleasedCard(shown: ShownForm, release: ShownRelease) {
  action start_next_version() {
    skip if running

    detail = "It begins as a copy, with the same authors. The officer has to approve it afresh."
    if await dialog.confirm("Start the next version?", detail, accept: "Start it") {
      id = await Server.releases.start_next_version(shown.id)
      router.push("/forms/{id}/questions")
    }
  }

  <div class="card stack roomy">
    <h2 class="success"><Icon name={icons.lock}/>"Released"</h2>
    <p>
      "{release.coordinator} released this form on {locale.date_time(release.at)}. It will never change."
    </p>
    if shown.actions.has(:start_next_version) and shown.next_id is none {
      <button on.click={start_next_version()}>
        <Icon name={icons.copy_plus}/>"Start version {shown.version + 1}"
      </button>
    }
  </div>
}
