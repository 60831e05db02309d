// Where the storyteller goes through her memories, and ticks those that one relative may read.
import calls
import locale
import widgets/dialog
import ../../src/sharing { Row, Selection }
import ./dated { Dated }
import ./layout { Shell }
import ./reader_names { ReaderNames }

view SharingScreen(person_id: Text) at "/family/{person_id}" in Shell {
  live selection = await Server.sharing.for_relative(person_id)
  live chosen_count = @selection.rows.count(row => row.is_chosen)

  <title>"{@selection.name}'s book"</title>
  <header>
    <hgroup>
      <h1>"{@selection.name}'s book"</h1>
      <p class="address">{@selection.email}</p>
      <p>
        "It has {@chosen_count} of your {@selection.rows.size.with_noun("memory", "memories")}. Each tick is saved at once."
      </p>
    </hgroup>
    if not @selection.missed.is_empty() { <CatchUp person_id={person_id} selection={@selection}/> }
  </header>
  if @selection.rows.is_empty() { <p class="empty">"You haven't written any memories yet."</p> }
  <ul class="list selection">
    for row in @selection.rows {
      <MemoryRow row={row} person_id={person_id} relatives={@selection.relatives}/>
    }
  </ul>
}

view MemoryRow(row: Row, person_id: Text, relatives: [Text]) {
  // The box shows what's being saved until the server replies, and goes back if it refuses.
  live is_chosen = Server.sharing.choose.pending_for(row.id)?.may_read else row.is_chosen

  <li>
    <label>
      <input
        type="checkbox"
        aria-label={row.title}
        checked={@is_chosen}
        on.change={Server.sharing.choose(row.id, person_id, checked)}
      />
      <div>
        <strong>{row.title}</strong>
        <small>
          if row.others.is_empty() {
            "{row.date().label()} · No other relative can read it"
          } else {
            "{row.date().label()} · "
            <ReaderNames relatives={relatives} positions={row.others}/>
            " can read it"
          }
        </small>
      </div>
    </label>
  </li>
}

view CatchUp(person_id: Text, selection: Selection) {
  live decision = calls.deciding_on(selection.missed)
  live titles =
    selection.rows.filter(row => selection.missed.has(row.id)).map(row => "“{row.title}”")

  <button
    on.click={
      question =
        "Let {selection.name} read {@titles.size.with_noun("more memory", "more memories")}?"
      if await dialog.confirm(question, detail: locale.list(@titles), accept: "Add to their book") {
        await Server.sharing.catch_up(person_id, @decision.seen)
      }
    }
  >
    "Tick what everyone else can read"
  </button>
}
