// The page's reading of why the traces differ.
import icons { Icon }
import ../advice { Finding, Remedy, Topic }

pub view Findings(findings: [Finding], on.choose: Remedy) {
  <section class="panel findings" aria-label="Findings">
    <h2>"Findings"</h2>
    for i, finding in findings key i {
      <article data-topic={finding.topic}>
        <p class="topic"><TopicIcon topic={finding.topic}/>{finding.topic.label}</p>
        <h3>{finding.title}</h3>
        <p class="detail">{finding.detail}</p>
        if finding.remedy is some(remedy) {
          <button
            class="small"
            aria-label="{label_for(remedy)}: {finding.title}"
            on.click={on.choose(remedy)}
          >
            {label_for(remedy)}
          </button>
        }
      </article>
    }
    if findings.is_empty() {
      <p class="detail">"The traces agree. Only the faults below stand."</p>
    }
  </section>
}

table label_for(remedy: Remedy) -> Str {
  :allow(:shift, _) => "Try this shift"
  :allow(_, _)      => "Try this offset"
  :set_zero         => "Set the zero"
  :set_window(_)    => "Try this window"
  :mark_fault(_)    => "Mark a fault"
  :set_up           => "Open the setup"
}

view TopicIcon(topic: Topic) {
  match topic {
    :clock => <Icon name={icons.clock}/>
    :delay => <Icon name={icons.move_horizontal}/>
    :start => <Icon name={icons.move_vertical}/>
    :model => <Icon name={icons.plane}/>
    :input => <Icon name={icons.joystick}/>
    :unknown => <Icon name={icons.search}/>
    :gap => <Icon name={icons.circle_dashed}/>
    :agreement => <Icon name={icons.circle_check}/>
  }
}
