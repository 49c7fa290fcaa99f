// Where the engineer says what to compare, how closely, and how much may be allowed for.
import fields
import extra/data_table { column }
import widgets/toasts
import ../library
import ../rules/allowance { Margin }
import ../rules/first_review
import ../rules/number
import ../rules/recording { Recording }
import ../rules/review { Review, Role, Subject }
import ./copy_setup { CopySetup }

pub view Setup(id: Str, review: Review, simulator: Recording) {
  <div class="setup">
    <CopySetup id={id} review={review}/>
    <Channels id={id} review={review} simulator={simulator}/>
    <section class="panel">
      <h2>"Time"</h2>
      <label>
        "Limit on the time shift"
        <LimitField id={id} review={review} subject={:shift} label="Limit on the time shift"/>
        <small>"One shift moves all the channels together. Time is never stretched."</small>
      </label>
    </section>
    <DynamicTolerances id={id} review={review}/>
  </div>
}

data ChannelRow { index: Size, name: Text }
ChannelRow is fields.Fields

view Channels(id: Str, review: Review, simulator: Recording) {
  live columns = [
    column("name", "Flight channel", sortable: false, cell_class: "wrap"),
    column("source", "Simulator column", has_data: false),
    column("role", "Role", has_data: false),
    column("tolerance", "Tolerance", has_data: false),
    column("limit", "Limit on its offset", has_data: false),
  ]
  live rows = List.filled_by(review.channels.size, index => ChannelRow {
    index,
    name: review.channels[index].name,
  })

  live table = data_table.table(@rows, row => row.name, @columns)

  <section class="panel channels">
    <h2>"Channels"</h2>
    <data_table.Table table={@table} label="Channels" class="in-pane">
      view cell(row, field) {
        <ChannelCell id={id} review={review} simulator={simulator} index={row.index} field={field}/>
      }
    </data_table.Table>
    if @table.page_count > 1 { <data_table.Footer table={@table}/> }
    <p class="muted">
      "The first tolerances are guesses from each channel's unit and travel. Replace them with those that your simulator has to meet. The report lists them all, and any channel that's left out."
    </p>
  </section>
}

view ChannelCell(id: Str, review: Review, simulator: Recording, index: Size, field: Str) {
  channel = review.channels[index]

  match field {
    "source" => <select
      aria-label="Simulator column for {channel.name}"
      value={channel.source}
      on.change={library.change_review(id, it => it.channels[index].pair_with(value))}
    >
      <option value="">"None"</option>
      for name in first_review.candidates(channel.unit, simulator) {
        <option value={name}>{name}</option>
      }
    </select>
    "role" => <select
      aria-label="Role of {channel.name}"
      value={channel.role}
      on.change={library.change_review(id, it => it.channels[index].role = value)}
    >
      for role in Role.all { <option value={role.name}>{role.label}</option> }
    </select>
    "tolerance" => <MarginField
      label="Tolerance for {channel.name}"
      margin={channel.tolerance}
      unit={channel.unit}
      on.enter={library.change_review(id, it => it.channels[index].tolerance = value)}
    />
    "limit" => <LimitField
      id={id}
      review={review}
      subject={:offset(index)}
      label="Offset limit for {channel.name}"
    />
    else => <strong>{channel.name}</strong>
  }
}

view DynamicTolerances(id: Str, review: Review) {
  <section class="panel">
    <h2>"Tolerances for dynamics"</h2>
    <div class="figures">
      <label>
        "Lag"
        <MarginField
          label="Lag"
          margin={review.dynamics.lag}
          unit="s"
          on.enter={library.change_review(id, it => it.dynamics.lag = value)}
        />
        <small>"From the control to the response, each at a quarter of its travel."</small>
      </label>
      <label>
        "Overshoot"
        <MarginField
          label="Overshoot"
          margin={review.dynamics.overshoot}
          unit="points"
          on.enter={library.change_review(id, it => it.dynamics.overshoot = value)}
        />
        <small>"How far it swings past where it settles, in percent."</small>
      </label>
      <label>
        "Period"
        <MarginField
          label="Period"
          margin={review.dynamics.period}
          unit="%"
          on.enter={library.change_review(id, it => it.dynamics.period = value)}
        />
        <small>"The time of one cycle, while the control is held still."</small>
      </label>
      <label>
        "Damping ratio"
        <MarginField
          label="Damping ratio"
          margin={review.dynamics.damping}
          unit=""
          on.enter={library.change_review(id, it => it.dynamics.damping = value)}
        />
        <small>"How quickly those cycles fade."</small>
      </label>
    </div>
  </section>
}

view LimitField(id: Str, review: Review, subject: Subject, label: Str) {
  fn set_limit(limit: Margin) {
    library.change_review(id, it => it.allowance(subject).set_limit(limit)) catch _ {
      amount = number.signed(review.allowance(subject).amount(), review.unit(subject))
      toasts.show(
        "An allowance of {amount} has been accepted. Change or withdraw it first.",
        kind: :error,
      )
    }
  }

  <MarginField
    label={label}
    margin={review.allowance(subject).limit}
    unit={review.unit(subject)}
    on.enter={set_limit(value)}
  />
}

// An entry that's refused is replaced by the margin that still stands.
view MarginField(label: Str, margin: Margin, unit: Str, on.enter: Margin) {
  fn enter(text: Str) {
    if number.read(text) is some(amount) and Margin.of(amount) is some(entered) {
      on.enter(entered)
    } else {
      toasts.show("{label} has to be a number, such as 1.5, and can't be negative.", kind: :error)
    }
  }

  <span class="input">
    <span>"±"</span>
    <input
      aria-label={label}
      inputmode="decimal"
      value={number.plain(margin)}
      on.change={enter(value)}
    />
    <span>{unit}</span>
  </span>
}
