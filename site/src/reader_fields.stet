// Who may read a memory, as she ticks them in its form. An unfinished edit has the whole list of
// readers, including any that she has since unticked. So the form notes a Tick for each reader that
// she adds, and drops a reader whose Tick is no longer fresh. src/ticks.stet has the server's side.
import editing { Draft }
import locale
import ../../src/family { Person }
import ../../src/ticks { Tick }

// `fresh_ticks` has one for each relative who can't read the saved memory. A new memory has none.
pub view ReaderFields(
  edit readers: Draft<List<Text>>,
  edit ticks: Draft<List<Tick>>,
  relatives: [Person],
  fresh_ticks: [Tick],
) {
  var dropped = List<Text>()
  live ticked = @readers.value() else []
  live outdated = without_fresh_tick(@ticked, @ticks.value() else [], fresh_ticks)

  // These have to change in one step, or the task below may take a new tick for an old one. The
  // readers are sorted as the server's are, so that undoing a tick leaves no change.
  fn tick_only(ids: List<Text>) {
    @readers.set(ids.sorted())
    @ticks.set(fresh_ticks.filter(tick => ids.has(tick.person_id)))
  }

  // This also drops someone who has left the family, since they have no box to untick.
  task drop_old_ticks {
    restart on relatives, @ticked, @outdated

    kept = @ticked.filter(id => relatives.any(it => it.id == id) and not @outdated.has(id))
    if kept != @ticked {
      @dropped.extend(@outdated)
      tick_only(kept)
    }
  }

  <ReaderBoxes readers={edit @readers} relatives={relatives} on.choose={tick_only(value)}/>
  <TicksGone people={relatives.filter(it => @dropped.has(it.id) and not @ticked.has(it.id))}/>
}

// Lists those who would gain the memory, though the form hasn't noted their fresh tick.
fn without_fresh_tick(ticked: [Text], noted: [Tick], fresh_ticks: [Tick]) -> List<Text> {
  fresh_ticks
    .filter(tick => ticked.has(tick.person_id) and not noted.has(tick))
    .map(tick => tick.person_id)
}

view TicksGone(people: [Person]) {
  if not people.is_empty() {
    <p class="alert warning ticks-gone" role="status">
      "Your earlier tick for {locale.list(people.map(it => it.label))} has gone. Tick them again if they may read this."
    </p>
  }
}

// This leaves changing `readers` to `on.choose`, which is sent everyone who should be ticked.
view ReaderBoxes(edit readers: Draft<List<Text>>, relatives: [Person], on.choose: List<Text>) {
  live ticked = @readers.value() else []

  if relatives.is_empty() {
    <p class="muted">"Only you, for now. Once relatives join, you can choose who else."</p>
  } else {
    <div class="row reader-boxes">
      for person in relatives {
        <label>
          <input
            type="checkbox"
            aria-label={person.label}
            aria-describedby="address-{person.id}"
            value={person.id}
            form-part={edit @readers}
            checked={@ticked.has(person.id)}
            on.change={
              others = @ticked.filter(id => id != person.id)
              on.choose(if checked { others + [person.id] } else { others })
            }
          />
          <span>
            {person.name} <small class="address" id="address-{person.id}">{person.email}</small>
          </span>
        </label>
      }
    </div>
    <div class="row">
      <button type="button" class="small" on.click={on.choose(relatives.map(it => it.id))}>
        "Tick everyone"
      </button>
      <button type="button" class="small" on.click={on.choose([])}>"Keep it to myself"</button>
      if @ticked.is_empty() { <span class="muted">"Only you will see it."</span> }
    </div>
  }
}
