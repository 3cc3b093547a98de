// The list of alterations.
import icons { Icon }
import ./list_state { Entry, Line }
import ./notes { Note }
import ./ride
import ./unveiling
import ./workshop

// A finger stops pointing as it lifts, and a tap doesn't always move the focus.
fn watch(entry: Entry, rail: Size) {
  list_state.point_at(entry)
  ride.watch(rail)
}

pub view Ledger() {
  <section aria-labelledby="ledger-title">
    <h2 id="ledger-title">
      {workshop.notes.size.with_noun("change", "changes")}
      <small class="muted">"from start to finish"</small>
    </h2>
    if workshop.notes.is_empty() {
      <p class="muted">"The car can finish this just as you drew it. Try a taller one!"</p>
    }
    <ol>
      if not workshop.listed.first_bends.is_empty() {
        <li><SmallBends line={:top} bends={workshop.listed.first_bends}/></li>
      }
      for i, row in workshop.listed.rows key i {
        <li class={row.note.kind.name}>
          <Change note={row.note} entry={:row(i)}/>
          if not row.bends.is_empty() { <SmallBends line={:under(i)} bends={row.bends}/> }
        </li>
      }
    </ol>
  </section>
}

view Change(note: Note, entry: Entry) {
  <button
    class="plain entry"
    class.unreached={not unveiling.has_reached(note)}
    aria-current={if ride.is_in(note) { "step" } else { none }}
    on.click={watch(entry, note.at)}
    on.pointerenter={list_state.point_at(entry)}
    on.pointerleave={list_state.point_at(none)}
    on.focus={list_state.point_at(entry)}
    on.blur={list_state.point_at(none)}
  >
    if entry is :row(i) { <span class="count">"{i + 1}"</span> }
    <strong>{note.title}</strong>
    <small class="along muted">"at {ride.route.distances[note.at].to_fixed(0)} m"</small>
    <small class="detail muted">{note.detail}</small>
  </button>
}

view SmallBends(line: Line, bends: List<Note>) {
  live is_open = list_state.open_lines.has(line)
  live is_lit = not @is_open and bends.any(bend => ride.is_in(bend))
  count = bends.size.with_noun("small bend", "small bends")

  <div class="tucked" class.unreached={not unveiling.has_reached(bends[0])}>
    <button
      class="plain line"
      aria-expanded={@is_open}
      aria-current={if @is_lit { "step" } else { none }}
      on.click={list_state.open_or_close(line)}
    >
      <span class="chevron"><Icon name={icons.chevron_right}/></span>
      <small class="muted">
        {if line == :top { count } else { "Then {count}" }}
      </small>
    </button>
    if @is_open {
      <ul>
        for bend in bends key bend.at {
          <li><Change note={bend} entry={:small_bend(bend)}/></li>
        }
      </ul>
    }
  </div>
}
