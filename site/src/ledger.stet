// The list of alterations.
import ./ride
import ./unveiling
import ./workshop

// A finger stops pointing as it lifts, and a tap doesn't always move the focus.
fn watch(position: Int, rail: Size) {
  workshop.point_at(position)
  ride.watch(rail)
}

pub view Ledger() {
  <section aria-labelledby="ledger-title">
    <h2 id="ledger-title">
      {workshop.notes.size.with_noun("change", "changes")}
      <small class="muted">"from start to finish"</small>
    </h2>
    if workshop.notes.is_empty() {
      <p class="muted">"The car can finish this just as you drew it. Try a taller one!"</p>
    }
    <ol>
      for i, note in workshop.notes key i {
        <li class={note.kind.name} class.unreached={i >= unveiling.notes_reached}>
          <button
            class="plain"
            aria-current={if ride.passing.has(i) { "step" } else { none }}
            on.click={watch(i, note.at)}
            on.pointerenter={workshop.point_at(i)}
            on.pointerleave={workshop.point_at(none)}
            on.focus={workshop.point_at(i)}
            on.blur={workshop.point_at(none)}
          >
            <span class="count">"{i + 1}"</span>
            <strong>{note.title}</strong>
            <small class="along muted">"at {ride.route.distances[note.at].to_fixed(0)} m"</small>
            <small class="detail muted">{note.detail}</small>
          </button>
        </li>
      }
    </ol>
  </section>
}
