// The fields of a memory, for writing a new one or changing an old one.
import editing { Draft }
import locale
import text_search
import widgets/combobox { Option }
import ../../share/months { Date, Part }
import ../../src/dates { Given, Relation, Unit }
import ../../src/family { Person }
import ../../src/memories { Anchor, Choices, Details }
import ../../src/ticks { Tick }
import ./date_preview
import ./layout { Field }

// `children` goes under the date. A new memory needs no `fresh_ticks`.
pub view MemoryFields(
  edit draft: Draft<Details>,
  choices: Choices,
  fresh_ticks: [Tick] = [],
  children: view(),
) {
  <div>
    <label>
      "Your memory"
      <textarea class="story" value={edit @draft.text} required></textarea>
    </label>
  </div>
  <Field label="A title for it" value={edit @draft.title} autocomplete="off" required/>
  <fieldset>
    <legend>"When was this?"</legend>
    <WhenFields draft={edit @draft} choices={choices}/>
    children()
  </fieldset>
  <fieldset>
    <legend>"Who may read it?"</legend>
    <ReaderFields
      readers={edit @draft.readers}
      ticks={edit @draft.ticks}
      relatives={choices.relatives}
      fresh_ticks={fresh_ticks}
    />
  </fieldset>
}

// This is none until the fields make a date.
pub fn date_in(draft: Draft<Details>, anchors: [Anchor]) -> Date? {
  given = Given {
    when: try draft.when.value(),
    unit: try draft.unit.value(),
    part: draft.part.value(),
  }

  date_preview.date_meant(given, id => {
    anchor = try anchors.first_where(it => it.id == id)
    Date { year: anchor.year, part: anchor.part }
  })
}

view WhenFields(edit draft: Draft<Details>, choices: Choices) {
  live is_counted = @draft.when.relative.is_on()
  live is_in_months = @is_counted and @draft.unit.value() == :months
  live anchor = choices.anchors.first_where(it => it.id == @draft.when.relative.anchor_id.value())
  live date = date_in(@draft, choices.anchors)

  if not choices.anchors.is_empty() or @is_counted {
    <div class="row">
      <label>
        <input type="radio" value="in_year" checked={edit @draft.when}/>"I know the year"
      </label>
      <label>
        <input type="radio" value="relative" checked={edit @draft.when}/>
        "Count from another memory"
      </label>
    </div>
  }
  if @is_counted {
    <RelationFields
      relation={edit @draft.when.relative}
      unit={edit @draft.unit}
      anchors={choices.anchors}
    />
  } else {
    <Field label="Year" class="year" inputmode="numeric" value={edit @draft.when.in_year} required/>
  }
  if not @is_in_months { <PartField part={edit @draft.part}/> }
  <p class="muted year-meant" role="status">
    if @date is some(date) {
      if date.year > choices.birth_year {
        "That's {date.phrase()}, the year you turned {date.year - choices.birth_year}."
      } else if date.year == choices.birth_year {
        "That's {date.phrase()}, the year you were born."
      } else {
        "That's {date.phrase()}, before you were born."
      }
    } else if @is_in_months and @anchor is some(anchor) and months.month_of(anchor.part) is none {
      {months.no_month_message(anchor.title)}
    }
  </p>
}

view PartField(edit part: Draft<Part?>) {
  <div>
    <label>
      "Month or time of year"
      <select class="part" value={edit @part}>
        <option value="">"Just the year"</option>
        <optgroup label="Month">
          for it in Part.all if months.month_of(it) is not none {
            <option value={it.name}>{it.label}</option>
          }
        </optgroup>
        <optgroup label="Time of year">
          for it in Part.all if months.month_of(it) is none {
            <option value={it.name}>{it.label}</option>
          }
        </optgroup>
      </select>
    </label>
  </div>
}

view RelationFields(edit relation: Draft<Relation>, edit unit: Draft<Unit>, anchors: [Anchor]) {
  var search = ""
  live options = anchors.map(it => Option {
    value: it.id,
    label: "{it.title} ({months.label(it.year, it.part)})",
  })

  live chosen = @options.first_where(option => option.value == @relation.anchor_id.text())

  <div class="relation">
    <div>
      <label>
        "Count in"
        <select value={edit @unit}>
          <option value="years">"years"</option>
          <option value="months">"months"</option>
        </select>
      </label>
    </div>
    <Field
      label="How many {@unit.text()}"
      inputmode="numeric"
      value={edit @relation.years}
      required
    />
    <div>
      <label>
        "Before or after"
        <select value={edit @relation.direction}>
          <option value="after">"after"</option>
          <option value="before">"before"</option>
        </select>
      </label>
    </div>
    <div>
      <label for="anchor">"Which memory"</label>
      <combobox.SelectField
        id="anchor"
        value={edit @relation.anchor_id}
        options={@options.filter(option => text_search.contains(option.label, @search))}
        saved={@chosen}
        placeholder="Choose one, or type part of its title"
        no_options="No memory has that in its title."
        not_an_option="Choose one of your memories from the list."
        on.search={@search = value}
        required
      />
    </div>
  </div>
}

view ReaderFields(
  edit readers: Draft<List<Text>>,
  edit ticks: Draft<List<Tick>>,
  relatives: [Person],
  fresh_ticks: [Tick],
) {
  var dropped = List<Text>()
  live everyone = relatives.map(person => person.id)
  live chosen = @readers.value() else []
  live held = @ticks.value() else []

  // An unfinished edit has the whole list of readers, including any that she has since unticked.
  live stale = fresh_ticks
    .filter(tick => @chosen.has(tick.person_id) and not @held.has(tick))
    .map(tick => tick.person_id)

  live still_dropped = relatives.filter(it => @dropped.has(it.id) and not @chosen.has(it.id))

  // These have to change in one step, or the task below may take a new tick for an old one. The
  // readers are sorted as the server's are, so that undoing a tick leaves no change.
  fn choose(ids: List<Text>) {
    @readers.set(ids.sorted())
    @ticks.set(fresh_ticks.filter(tick => ids.has(tick.person_id)))
  }

  // Someone may also be removed from the family while this is open, and they'd have no box to
  // untick.
  task drop_old_ticks {
    restart on @everyone, @chosen, @stale

    standing = @chosen.filter(id => @everyone.has(id) and not @stale.has(id))
    if standing != @chosen {
      @dropped.extend(@stale)
      choose(standing)
    }
  }

  if relatives.is_empty() {
    <p class="muted">"Only you, for now. Once relatives join, you can choose who else."</p>
  } else {
    <div class="row reader-boxes">
      for person in relatives {
        <label>
          <input
            type="checkbox"
            aria-label={person.label}
            aria-describedby="address-{person.id}"
            value={person.id}
            form-part={edit @readers}
            checked={@chosen.has(person.id)}
            on.change={
              others = @chosen.filter(id => id != person.id)
              choose(if checked { others + [person.id] } else { others })
            }
          />
          <span>
            {person.name} <small class="address" id="address-{person.id}">{person.email}</small>
          </span>
        </label>
      }
    </div>
    <div class="row">
      <button type="button" class="small" on.click={choose(@everyone)}>"Tick everyone"</button>
      <button type="button" class="small" on.click={choose([])}>"Keep it to myself"</button>
      if @chosen.is_empty() { <span class="muted">"Only you will see it."</span> }
    </div>
    if not @still_dropped.is_empty() {
      <p class="alert warning ticks-gone" role="status">
        "Your earlier tick for {locale.list(@still_dropped.map(it => it.label))} has gone. Tick them again if they may read this."
      </p>
    }
  }
}
