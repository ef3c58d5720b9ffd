// The bill, which is written up as the visit goes on, and stamped at the end.
import fields
import extra/data_table
import ./rules/appointments { Verdict }
import ./rules/bill { Bill }
import ./words { money }

data Line { item: Text, amount: Text }
Line is fields.Fields

pub view Invoice(bill: Bill, par: Int, verdict: Verdict?) {
  live lines = bill.items.map(item => Line { item: item.label(), amount: money(item.amount()) })
  live columns = [
    data_table.column("item", "Item", sortable: false),
    data_table.column("amount", "Amount", sortable: false, numeric: true),
  ]
  live table = data_table.table(@lines, line => line.item, @columns)

  <section class="paper invoice" aria-label="The bill">
    <h2>
      if verdict is none { "The bill so far" } else { "Your bill for the room" }
    </h2>
    if bill.items.is_empty() {
      <p class="muted">"Nothing broken. Yet."</p>
    } else {
      <data_table.Table table={@table} label="Charges" cards={false}/>
    }
    <p class="total"><span>"Total"</span><b id="total">{money(bill.total)}</b></p>
    <p class="muted par">"A model patient keeps it to {money(par)}."</p>
    if verdict is some(stamp) { <p class="stamp {stamp.name}">{stamp.label}</p> }
  </section>
}
