// The charts, beside what the page makes of them and what the engineer has decided.
import ../advice { Point, Remedy }
import ../draft { Draft }
import ../drawing/axis { Axis }
import ../library
import ../rules/assessment
import ../rules/number { Number }
import ../rules/review { Subject }
import ./allowance_editor { AllowanceEditor }
import ./charts { Charts }
import ./faults { FaultDialog, Faults }
import ./findings { Findings }
import ./ledger { Ledger }
import ./tables { DynamicsTable, StretchTable }
import ./timeline

pub view Compare(
  id: Str,
  analysis: library.analysis,
  points: [Point],
  aligned: Number?,
  edit draft: Draft?,
  on.set_up,
) {
  // The channel that a fault is being marked in.
  var suspect: Size? = none

  live times = timeline.timeline(analysis.flight)
  live trial = @draft?.preview(analysis.review)
  live preview = @trial.map(it => assessment.assess(it, analysis.flight, analysis.simulator))
  live outcomes = @preview?.outcomes else analysis.assessed.outcomes

  fn try_allowance(subject: Subject, suggested: Number?) {
    if @draft is some(open) and open.subject == subject {
      if suggested is some(amount) { @draft = Draft { ..open, amount: number.plain(amount) } }
    } else {
      @draft = Draft(analysis.review, subject, suggested)
    }
  }

  fn zoom_to(stretch: Axis) {
    @times.show(stretch, 3.0)
    Window.scroll_into_view("charts")
  }

  fn apply(remedy: Remedy) {
    match remedy {
      :allow(subject, amount) => try_allowance(subject, amount)
      :mark_fault(channel) => @suspect = channel
      :set_up => on.set_up()
    }
  }

  <div class="compare">
    <aside tabindex="-1">
      if @draft is some(open) {
        <AllowanceEditor
          key={open.subject}
          id={id}
          review={analysis.review}
          aligned={aligned}
          draft={edit open}
          on.close={@draft = none}
        />
      }
      <Findings points={points} on.choose={apply(value)}/>
      <Ledger id={id} review={analysis.review} on.change_one={try_allowance(value, none)}/>
      <Faults id={id} faults={analysis.review.faults}/>
    </aside>
    <div class="evidence">
      <Charts
        outcomes={@outcomes}
        times={@times}
        simulator={analysis.simulator}
        faults={analysis.review.faults}
        is_preview={@preview is not none}
        on.adjust={try_allowance(value, none)}
        on.fault={@suspect = value}
      />
      <DynamicsTable outcomes={@outcomes}/>
      <StretchTable outcomes={@outcomes} on.show={zoom_to(value)}/>
    </div>
  </div>
  if analysis.assessed.outcomes.first_where(it => it.index == @suspect) is some(outcome) {
    <FaultDialog
      key={outcome.index}
      id={id}
      outcome={outcome}
      shown={@times.shown}
      on.close={@suspect = none}
    />
  }
}
