// Every garment in one table, from which any of them can be withdrawn or put back.
import fields
import extra/data_table { DataTable, actions_column, column }
import ./clicks { is_repeat }
import ./commands
import ./desk
import ./pictures { Picture }
import ./standing { Standing, standings }
import ./swap { Swap }

pub data Entry { code: Text, title: Text, owner: Text, accepts: Text, status: Text, detail: Text }
pub Entry is fields.Fields

table status_of(standing: Standing) -> Str {
  :locked(_)   => "Locked"
  :asked(_)    => "Asked"
  :proposed(_) => "Proposed"
  :withdrawn   => "Withdrawn"
  else         => "Unmatched"
}

fn entries(swap: Swap) -> List<Entry> {
  standing_of = standings(swap)
  swap.lists.garments.map((code, garment) => Entry {
    code,
    title: garment.title,
    owner: garment.owner,
    accepts: garment.accepts.join(", "),
    status: status_of(standing_of[code]),
    detail: standing_of[code].explain(),
  })
}

pub view GarmentsScreen() {
  live columns = [
    column("title", "Garment", cell_class: "wrap", also_shows: ["code"]),
    column("owner", "Member", filter: true),
    column("accepts", "Accepts", sortable: false, cell_class: "wrap", searchable: false),
    column("status", "Status", filter: true, cell_class: "wrap", also_shows: ["detail"]),
    actions_column("Actions", width: 120),
  ]
  live table = data_table.table(entries(desk.swap), entry => entry.code, @columns)

  <div class="panel">
    <DataTable
      table={@table}
      label="Garments"
      empty="There are no garments yet. Paste them in under Lists."
    >
      view cell(entry, field) {
        match field {
          "title" => <span class="garment">
            <Picture title={entry.title}/><span class="code">{entry.code}</span>{entry.title}
          </span>
          "status" => <span class="standing" data-status={entry.status}>
            <b>{entry.status}</b><small class="muted">{entry.detail}</small>
          </span>
          "actions" => <WithdrawButton code={entry.code}/>
          else => "{@table.cell_text(entry, field)}"
        }
      }
    </DataTable>
  </div>
}

view WithdrawButton(code: Str) {
  live is_withdrawn = desk.swap.withdrawn.has(code)
  live verb = if @is_withdrawn { "Put back" } else { "Withdraw" }

  <button
    class="small"
    aria-label="{@verb} {code}"
    on.click={
      if is_repeat(event) { return }
      if @is_withdrawn { commands.put_back(code) } else { commands.withdraw(code) }
    }
  >
    {@verb}
  </button>
}
