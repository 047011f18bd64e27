// A record of who did what to a form.
import locale
import extra/data_table { DataTable }
import ../../src/history
import ./form_layout { FormLayout }

view HistoryScreen(form_id: Text, cursor: Text = "") at "/forms/{form_id}/history" in FormLayout {
  live part = await Server.history.list(form_id, cursor)
  live columns = [
    data_table.column("act", "What", filter: true),
    data_table.column("subject", "Question", cell_class: "wrap", also_shows: ["note"]),
    data_table.column("person", "Who", filter: true),
    data_table.column("at", "When"),
  ]
  live table = data_table.table(@part.entries, entry => copy entry.id, @columns)

  if cursor != "" or @part.earlier is not none {
    <p class="alert">
      "This history is in parts, and a search only covers this one. "
      if @part.earlier is some(earlier) {
        <a href="/forms/{form_id}/history?cursor={earlier}">"Earlier changes"</a>" "
      }
      if cursor != "" { <a href="/forms/{form_id}/history">"Latest changes"</a> }
    </p>
  }
  <DataTable table={@table} label="History">
    view cell(entry, field) {
      match field {
        "at" => "{locale.date_time(entry.at)}"
        "subject" => {
          <bdi>{entry.subject}</bdi>
          if not entry.note.is_empty() { <small class="entry-note">{entry.note}</small> }
        }
        else => "{@table.cell_text(entry, field)}"
      }
    }
  </DataTable>
}
