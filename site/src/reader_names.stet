// Names the relatives who can read a memory.
import locale

// That's some seventy ordinary names. A screen has one list for each memory, and a browser can't
// lay out 2,000 that are much longer.
const max_list_bytes = 1_000

// `positions` picks them out of `relatives`. A long list is counted until she asks to see it.
pub view ReaderNames(relatives: [Text], positions: [Int]) {
  var is_asked_for = false

  if @is_asked_for or positions.sum(at => relatives[at].size) <= max_list_bytes {
    {locale.list(positions.map(at => relatives[at]))}
  } else {
    <button type="button" class="link" title="Show their names" on.click={@is_asked_for = true}>
      {positions.size.with_noun("relative", "relatives")}
    </button>
  }
}
