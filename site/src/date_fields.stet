// When a memory happened, as she gives it in its form.
import editing { Draft }
import text_search
import widgets/combobox { Option }
import ../../share/months { Date, Part }
import ../../src/dates { Given, Relation, Unit }
import ../../src/memories { Anchor, Choices, Details }
import ./date_preview
import ./dated { Dated }
import ./layout { Field }

// This is none until the fields make a date.
pub fn date_in(draft: Draft<Details>, anchors: [Anchor]) -> Date? {
  given = Given {
    when: try draft.when.value(),
    unit: try draft.unit.value(),
    part: draft.part.value(),
  }

  date_preview.date_meant(given, id => anchors.first_where(it => it.id == id)?.date())
}

pub view DateFields(edit draft: Draft<Details>, choices: Choices) {
  live is_counted = @draft.when.relative.is_on()
  live is_in_months = @is_counted and @draft.unit.value() == :months
  live anchor = choices.anchors.first_where(it => it.id == @draft.when.relative.anchor_id.value())
  live date = date_in(@draft, choices.anchors)

  if not choices.anchors.is_empty() or @is_counted {
    <div class="row">
      <label>
        <input type="radio" value="in_year" checked={edit @draft.when}/>"I know the year"
      </label>
      <label>
        <input type="radio" value="relative" checked={edit @draft.when}/>
        "Count from another memory"
      </label>
    </div>
  }
  if @is_counted {
    <RelationFields
      relation={edit @draft.when.relative}
      unit={edit @draft.unit}
      anchors={choices.anchors}
    />
  } else {
    <Field label="Year" class="year" inputmode="numeric" value={edit @draft.when.in_year} required/>
  }
  if not @is_in_months { <PartField part={edit @draft.part}/> }
  <p class="muted year-meant" role="status">
    if @date is some(date) {
      if date.year > choices.birth_year {
        "That's {date.phrase()}, the year you turned {date.year - choices.birth_year}."
      } else if date.year == choices.birth_year {
        "That's {date.phrase()}, the year you were born."
      } else {
        "That's {date.phrase()}, before you were born."
      }
    } else if @is_in_months and @anchor is some(anchor) and months.month_of(anchor.part) is none {
      {months.no_month_message(anchor.title)}
    }
  </p>
}

view PartField(edit part: Draft<Part?>) {
  <div>
    <label>
      "Month or time of year"
      <select class="part" value={edit @part}>
        <option value="">"Just the year"</option>
        <optgroup label="Month">
          for it in Part.all if months.month_of(it) is not none {
            <option value={it.name}>{it.label}</option>
          }
        </optgroup>
        <optgroup label="Time of year">
          for it in Part.all if months.month_of(it) is none {
            <option value={it.name}>{it.label}</option>
          }
        </optgroup>
      </select>
    </label>
  </div>
}

view RelationFields(edit relation: Draft<Relation>, edit unit: Draft<Unit>, anchors: [Anchor]) {
  var search = ""
  live options =
    anchors.map(it => Option { value: it.id, label: "{it.title} ({it.date().label()})" })

  live chosen = @options.first_where(option => option.value == @relation.anchor_id.text())

  <div class="relation">
    <div>
      <label>
        "Count in"
        <select value={edit @unit}>
          <option value="years">"years"</option>
          <option value="months">"months"</option>
        </select>
      </label>
    </div>
    <Field
      label="How many {@unit.text()}"
      inputmode="numeric"
      value={edit @relation.years}
      required
    />
    <div>
      <label>
        "Before or after"
        <select value={edit @relation.direction}>
          <option value="after">"after"</option>
          <option value="before">"before"</option>
        </select>
      </label>
    </div>
    <div>
      <label for="anchor">"Which memory"</label>
      <combobox.SelectField
        id="anchor"
        value={edit @relation.anchor_id}
        options={@options.filter(option => text_search.contains(option.label, @search))}
        saved={@chosen}
        placeholder="Choose one, or type part of its title"
        no_options="No memory has that in its title."
        not_an_option="Choose one of your memories from the list."
        on.search={@search = value}
        required
      />
    </div>
  </div>
}
