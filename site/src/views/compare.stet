// The charts, beside what the page makes of them and what the engineer has decided.
import ../advice { Finding, Remedy }
import ../derived
import ../draft { AllowanceDraft, Draft, WindowDraft, ZeroDraft }
import ../drawing/axis { Axis }
import ../rules/assessment
import ../rules/number { Number }
import ../rules/review { Subject }
import ../rules/span { Span }
import ./charts { Charts }
import ./editors { AllowanceEditor, WindowEditor, ZeroEditor }
import ./faults { FaultDialog, Faults }
import ./findings { Findings }
import ./ledger { Ledger, Settings }
import ./tables { DynamicsTable, StretchTables }
import ./timeline

pub view Compare(
  id: Str,
  analysis: derived.analysis,
  findings: [Finding],
  aligned: Number?,
  edit draft: Draft?,
  on.set_up,
) {
  // The channel that a fault is being marked in.
  var suspect: Size? = none

  live trial = @draft?.preview(analysis.review, analysis.flight)
  live preview = @trial.map(it => assessment.assess(it, analysis.flight, analysis.simulator))
  live outcomes = @preview?.outcomes else analysis.assessed.outcomes
  live drawn = @trial else analysis.review
  live times = timeline.timeline(analysis.flight, @drawn.window_span())
  live window = analysis.review.window_span()

  task open_on_window {
    restart on @window

    @times.show_judged()
  }

  fn try_allowance(subject: Subject, suggested: Number?) {
    if edit @draft is some(:allowance(open)) and open.subject == subject {
      if suggested is some(amount) { open.amount = number.plain(amount) }
    } else {
      @draft = :allowance(AllowanceDraft(analysis.review, subject, suggested))
    }
  }

  fn try_zero() {
    if @draft is not some(:zero(_)) { @draft = :zero(ZeroDraft(analysis.review)) }
  }

  fn try_window(suggested: Span?) {
    if @draft is not some(:window(_)) {
      @draft = :window(WindowDraft(analysis.review, analysis.flight))
    }

    if edit @draft is some(:window(open)) and suggested is some(part) { open.cover(part) }
  }

  fn zoom_to(stretch: Axis) {
    @times.show(stretch, 3.0)
    Window.scroll_into_view("charts")
  }

  fn apply(remedy: Remedy) {
    match remedy {
      :allow(subject, amount) => try_allowance(subject, amount)
      :set_zero => try_zero()
      :set_window(part) => try_window(part)
      :mark_fault(channel) => @suspect = channel
      :set_up => on.set_up()
    }
  }

  <div class="compare">
    <aside tabindex="-1">
      if @draft is some(:allowance(open)) {
        <AllowanceEditor
          key={open.subject}
          id={id}
          review={analysis.review}
          aligned={aligned}
          draft={edit open}
          on.close={@draft = none}
        />
      }
      if @draft is some(:zero(open)) {
        <ZeroEditor id={id} analysis={analysis} draft={edit open} on.close={@draft = none}/>
      }
      if @draft is some(:window(open)) {
        <WindowEditor
          id={id}
          flight={analysis.flight}
          zoomed={@times.zoomed_part}
          draft={edit open}
          on.close={@draft = none}
        />
      }
      <Findings findings={findings} on.choose={apply(value)}/>
      <Ledger id={id} review={analysis.review} on.change_one={try_allowance(value, none)}/>
      <Settings
        id={id}
        review={analysis.review}
        on.zero={try_zero()}
        on.window={try_window(if @window is none { @times.zoomed_part } else { none })}
      />
      <Faults id={id} faults={analysis.review.faults}/>
    </aside>
    <div class="evidence">
      <Charts
        outcomes={@outcomes}
        times={@times}
        faults={analysis.review.faults}
        is_preview={@preview is not none}
        on.adjust={try_allowance(value, none)}
        on.fault={@suspect = value}
      />
      <DynamicsTable outcomes={@outcomes}/>
      <StretchTables
        outcomes={@outcomes}
        has_window={@drawn.window is not none}
        on.show={zoom_to(value)}
      />
    </div>
  </div>
  if analysis.assessed.outcomes.first_where(it => it.index == @suspect) is some(outcome) {
    <FaultDialog
      key={outcome.index}
      id={id}
      outcome={outcome}
      shown={@times.shown}
      on.close={@suspect = none}
    />
  }
}
