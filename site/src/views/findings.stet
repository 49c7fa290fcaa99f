// The page's reading of why the traces differ.
import icons { Icon }
import ../advice { Point, Topic }

pub view Findings(points: [Point]) {
  <section class="panel findings" aria-label="Findings">
    <h2>"Findings"</h2>
    for i, point in points key i {
      <article data-topic={point.topic}>
        <p class="topic"><TopicIcon topic={point.topic}/>{point.topic.label}</p>
        <h3>{point.title}</h3>
        <p class="detail">{point.detail}</p>
      </article>
    }
    if points.is_empty() {
      <p class="detail">"The traces agree. Only the faults below stand."</p>
    }
  </section>
}

view TopicIcon(topic: Topic) {
  match topic {
    :delay => <Icon name={icons.move_horizontal}/>
    :start => <Icon name={icons.move_vertical}/>
    :model => <Icon name={icons.plane}/>
    :input => <Icon name={icons.joystick}/>
    :unknown => <Icon name={icons.search}/>
    :gap => <Icon name={icons.circle_dashed}/>
    :agreement => <Icon name={icons.circle_check}/>
  }
}
