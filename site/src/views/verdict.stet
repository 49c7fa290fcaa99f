import icons { Icon }
import ../rules/assessment { Verdict }

pub view VerdictBadge(verdict: Verdict) {
  <span class="verdict" data-verdict={verdict}>
    match verdict {
      :agrees | :allowed | :traces_agree | :traces_allowed => <Icon name={icons.circle_check}/>
      :incomplete => <Icon name={icons.circle_dashed}/>
      :departs => <Icon name={icons.triangle_alert}/>
      :faulty => <Icon name={icons.flag}/>
    }
    {verdict.label}
  </span>
}
