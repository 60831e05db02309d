// The fields of a memory, for writing a new one or changing an old one.
import editing { Draft }
import ../../src/memories { Choices, Details }
import ../../src/ticks { Tick }
import ./date_fields { DateFields }
import ./layout { Field }
import ./reader_fields { ReaderFields }

// `children` goes under the date. A new memory needs no `fresh_ticks`.
pub view MemoryFields(
  edit draft: Draft<Details>,
  choices: Choices,
  fresh_ticks: [Tick] = [],
  children: view(),
) {
  <div>
    <label>
      "Your memory"
      <textarea class="story" value={edit @draft.text} required></textarea>
    </label>
  </div>
  <Field label="A title for it" value={edit @draft.title} autocomplete="off" required/>
  <fieldset>
    <legend>"When was this?"</legend>
    <DateFields draft={edit @draft} choices={choices}/>
    children()
  </fieldset>
  <fieldset>
    <legend>"Who may read it?"</legend>
    <ReaderFields
      readers={edit @draft.readers}
      ticks={edit @draft.ticks}
      relatives={choices.relatives}
      fresh_ticks={fresh_ticks}
    />
  </fieldset>
}
