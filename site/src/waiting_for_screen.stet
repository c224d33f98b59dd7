// The members who owe an answer in an asked loop, with a reminder to copy for each.
import fields
import extra/data_table { DataTable, actions_column, column }
import ./copying { copy_message }
import ./desk
import ./lists { Lists }
import ./summary { all_loop_names }
import ./waiting_for { WaitingFor }

pub data Entry { member: Text, loops: Text, reminder: Text }
pub Entry is fields.Fields

fn entry_for(waiting_for: WaitingFor, lists: Lists) -> Entry {
  Entry {
    member: waiting_for.member,
    loops: all_loop_names(waiting_for.parcels.map(parcel => parcel.circle_number)),
    reminder: reminder_for(waiting_for, lists),
  }
}

pub view WaitingForScreen() {
  live columns = [
    column("member", "Member", sortable: false, cell_class: "wrap"),
    column("loops", "Loops", sortable: false, cell_class: "wrap"),
    actions_column("Actions", width: 150),
  ]
  live entries = desk.waiting_for.map(it => entry_for(it, desk.swap.lists))
  live table = data_table.table(@entries, entry => entry.member, @columns)

  <div class="workbench">
    <div class="panel" id="waiting-for">
      <DataTable table={@table} label="Waiting for" empty="Nobody owes an answer.">
        view cell(entry, field) {
          if field == "actions" {
            <button
              class="small"
              aria-label="Copy reminder: {entry.member}"
              on.click={await copy_message(entry.reminder)}
            >
              "Copy reminder"
            </button>
          } else {
            "{@table.cell_text(entry, field)}"
          }
        }
      </DataTable>
    </div>
    <aside class="muted">
      "These members have yet to answer in an asked loop. Each has one reminder for all of those loops. Record their answers on the cards, under Loops."
    </aside>
  </div>
}

// Like a loop's first message, this leaves out the addresses.
fn reminder_for(waiting_for: WaitingFor, lists: Lists) -> Text {
  trades = waiting_for.parcels.map(parcel => {
    (sent, received) = (lists.garments[parcel.code], lists.garments[parcel.in_return])
    "- In Loop {parcel.circle_number}, you'd send {parcel.code} ({sent.title}) and get {parcel.in_return} ({received.title})."
  })

  """
    {waiting_for.member}, we're still waiting for your answer in this month's clothing swap:

    {trades.join("\n")}

    Please reply with a yes or a no for each loop, and don't mail anything for one until you have its slip.
    """
}
