// A place to drop or choose one recording, which says what it found there.
import icons { Icon }
import uploads
import ../maneuver { Source }
import ../rules/recording
import ../wording

// Chromium gives a page about 4 GB. That holds a maneuver of two such files, with a preview of it,
// while the list works out another's verdict.
const limits = recording.Limits { channels: 1000, rows: 400_000, readings: 1_500_000 }
const most_megabytes = 50

pub view FileSlot(label: Str, edit chosen: Source?) {
  var contents = ""
  var problem: Text? = none

  action load(files: List<File>) {
    restart if running

    (@chosen, @problem) = (none, none)
    [file] = files[..] else {
      @problem = "Choose one file at a time."
      return
    }

    file_name = Files.name(file)
    if Files.size(file) > most_megabytes * 1_000_000 {
      @problem =
        "{file_name}: It's over {most_megabytes} MB, which is more than this page can hold."
      return
    }

    text = await Files.read_text(file) else {
      @problem = "{file_name}: This isn't text. Save it as CSV, in UTF-8."
      return
    }

    @contents = wording.contents(recording.read(text, limits: limits)) catch refusal {
      @problem = "{file_name}: {refusal.reason}"
      return
    }

    @chosen = Source { file_name, text }
  }

  <uploads.DropZone
    class="slot"
    role="group"
    aria-label={label}
    on.files={if not value.is_empty() { load(value) }}
  >
    <h3>{label}</h3>
    if @chosen is some(source) {
      <p class="chosen"><Icon name={icons.circle_check}/>{source.file_name}</p>
      <p class="muted">{@contents}</p>
    } else if @problem is some(message) {
      <p class="danger" role="alert">{message}</p>
    } else {
      <p class="muted">
        if load.running { "Reading…" } else { "Drop a CSV file here." }
      </p>
    }
    <uploads.FileButton
      class="small"
      aria-label="Choose a file: {label}"
      accept=".csv,.tsv,.txt"
      multiple={false}
      on.files={if not value.is_empty() { load(value) }}
    >
      "Choose a file"
    </uploads.FileButton>
  </uploads.DropZone>
}
