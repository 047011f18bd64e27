// The figures at the top of a form, and the small parts that the list of forms shares with them.
import icons { Icon }
import ./whole_form { WholeForm }
import ./words { time_text }

pub view Figures(whole: WholeForm, target_minutes: Int) {
  live sensitive = whole.questions.count(one => one.content.kind is :sensitive)
  live reviewed = whole.questions.count(one => one.review is not :not_needed)
  live over = whole.found.longest.seconds - target_minutes * 60

  <dl class="stats">
    <div>
      <dt>"Longest interview"</dt>
      <dd>{time_text(whole.found.longest.seconds)}</dd>
      <dd class.warning={@over > 0}>
        if @over > 0 {
          "{time_text(@over)} over the {target_minutes} min target"
        } else {
          "Within the {target_minutes} min target"
        }
      </dd>
    </div>
    <div>
      <dt>"Questions"</dt>
      <dd>"{whole.questions.size}"</dd>
      <dd class.warning={not whole.found.unreachable.is_empty()}>
        if whole.found.unreachable.is_empty() {
          "None is unreachable"
        } else {
          "{whole.found.unreachable.size} can't be reached"
        }
      </dd>
    </div>
    <div>
      <dt>"Sensitive"</dt>
      <dd>"{@sensitive}"</dd>
      if whole.found.bypasses.is_empty() {
        <dd class.success={@sensitive > 0}>"None is asked without consent"</dd>
      } else {
        <dd class="danger">"{whole.found.bypasses.size} can be asked without consent"</dd>
      }
    </div>
    <div>
      <dt>"Approved"</dt>
      <dd>"{@reviewed - whole.found.unapproved.size} of {@reviewed}"</dd>
      <dd class.warning={not whole.found.unapproved.is_empty()}>
        if whole.found.unapproved.is_empty() {
          "None is outstanding"
        } else {
          "{whole.found.unapproved.size} to go"
        }
      </dd>
    </div>
  </dl>
}

pub view StatusBadge(is_released: Bool) {
  if is_released {
    <span class="badge success"><Icon name={icons.lock}/>"Released"</span>
  } else {
    <span class="badge">"Draft"</span>
  }
}

// How much of its target an interview takes up.
pub view TimeBar(seconds: Int, target_minutes: Int) {
  live target = target_minutes * 60

  <div class="bar" class.over={seconds > @target} title="The target is {target_minutes} min">
    <div style.width="{min(100, seconds * 100 / @target)}%"></div>
  </div>
}
