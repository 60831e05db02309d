// The fields of a memory, for writing a new one or changing an old one.
import editing { Draft }
import text_search
import widgets/combobox { Option }
import ../../share/months { Part }
import ../../src/dates { Relation, When }
import ../../src/family { Person }
import ../../src/memories { Anchor, Choices, Details }
import ./layout { Field }

// `children` goes under the date.
pub view MemoryFields(edit draft: Draft<Details>, choices: Choices, children: view()) {
  <div>
    <label>
      "Your memory"
      <textarea class="story" value={edit @draft.text} required></textarea>
    </label>
  </div>
  <Field label="A title for it" value={edit @draft.title} autocomplete="off" required/>
  <fieldset>
    <legend>"When was this?"</legend>
    <WhenFields when={edit @draft.when} part={edit @draft.part} choices={choices}/>
    children()
  </fieldset>
  <fieldset>
    <legend>"Who may read it?"</legend>
    <ReaderFields readers={edit @draft.readers} relatives={choices.relatives}/>
  </fieldset>
}

// This is none until the fields make a date.
pub fn year_meant(when: When?, anchors: [Anchor]) -> Int? {
  match try when {
    :in_year(year) => year
    :relative(relation) => {
      anchor = try anchors.first_where(it => it.id == relation.anchor_id)
      anchor.year + if relation.direction is :after { relation.years } else { -relation.years }
    }
  }
}

view WhenFields(edit when: Draft<When>, edit part: Draft<Part?>, choices: Choices) {
  if not choices.anchors.is_empty() or @when.relative.is_on() {
    <div class="row">
      <label><input type="radio" value="in_year" checked={edit @when}/>"I know the year"</label>
      <label>
        <input type="radio" value="relative" checked={edit @when}/>
        "Count from another memory"
      </label>
    </div>
  }
  if @when.relative.is_on() {
    <RelationFields relation={edit @when.relative} anchors={choices.anchors}/>
  } else {
    <Field label="Year" class="year" inputmode="numeric" value={edit @when.in_year} required/>
  }
  <PartField part={edit @part}/>
  <p class="muted year-meant" role="status">
    if year_meant(@when.value(), choices.anchors) is some(year) {
      date = months.phrase(year, @part.value())
      if year > choices.birth_year {
        "That's {date}, the year you turned {year - choices.birth_year}."
      } else if year == choices.birth_year {
        "That's {date}, the year you were born."
      } else {
        "That's {date}, before you were born."
      }
    }
  </p>
}

view PartField(edit part: Draft<Part?>) {
  <div>
    <label>
      "Month or time of year"
      <select value={edit @part}>
        <option value="">"Just the year"</option>
        <optgroup label="Month">
          for it in Part.all if months.month_of(it) is not none {
            <option value={it.name}>{it.label}</option>
          }
        </optgroup>
        <optgroup label="Time of year">
          for it in Part.all if months.month_of(it) is none {
            <option value={it.name}>{it.label}</option>
          }
        </optgroup>
      </select>
    </label>
  </div>
}

view RelationFields(edit relation: Draft<Relation>, anchors: [Anchor]) {
  var search = ""
  live options = anchors.map(it => Option {
    value: it.id,
    label: "{it.title} ({months.label(it.year, it.part)})",
  })

  live chosen = @options.first_where(option => option.value == @relation.anchor_id.text())

  <div class="relation">
    <Field label="How many years" inputmode="numeric" value={edit @relation.years} required/>
    <div>
      <label>
        "Before or after"
        <select value={edit @relation.direction}>
          <option value="after">"after"</option>
          <option value="before">"before"</option>
        </select>
      </label>
    </div>
    <div>
      <label for="anchor">"Which memory"</label>
      <combobox.SelectField
        id="anchor"
        value={edit @relation.anchor_id}
        options={@options.filter(option => text_search.contains(option.label, @search))}
        saved={@chosen}
        placeholder="Choose one, or type part of its title"
        no_options="No memory has that in its title."
        not_an_option="Choose one of your memories from the list."
        on.search={@search = value}
        required
      />
    </div>
  </div>
}

view ReaderFields(edit readers: Draft<List<Text>>, relatives: [Person]) {
  live everyone = relatives.map(person => person.id)
  live chosen = @readers.value() else []

  // Someone may be removed from the family while this is open, and they'd have no box to untick.
  task drop_strangers {
    restart on @everyone, @chosen

    if not @chosen.all(id => @everyone.has(id)) {
      @readers.set(@chosen.filter(id => @everyone.has(id)))
    }
  }

  if relatives.is_empty() {
    <p class="muted">"Only you, for now. Once relatives join, you can choose who else."</p>
  } else {
    <div class="row reader-boxes">
      for person in relatives {
        <label>
          <input
            type="checkbox"
            aria-label={person.label}
            aria-describedby="address-{person.id}"
            value={person.id}
            checked={edit @readers}
          />
          <span>
            {person.name} <small class="address" id="address-{person.id}">{person.email}</small>
          </span>
        </label>
      }
    </div>
    <div class="row">
      <button type="button" class="small" on.click={@readers.set(@everyone)}>
        "Tick everyone"
      </button>
      <button type="button" class="small" on.click={@readers.set([])}>"Keep it to myself"</button>
      if @chosen.is_empty() { <span class="muted">"Only you will see it."</span> }
    </div>
  }
}
