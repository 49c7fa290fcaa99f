// Takes an entry out of its list.
import icons { Icon }

// The next entry slides up under the pointer, so only the first click of several counts.
pub view RemoveButton(label: Str, tip: Str, on.remove) {
  <button
    class="ghost icon small"
    aria-label={label}
    data-tip={tip}
    on.click={if event.click_count <= 1 { on.remove() }}
  >
    <Icon name={icons.x}/>
  </button>
}
