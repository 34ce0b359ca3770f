// The priced order, and the coins that pay for it.
import extra/data_table
import ./rules/charges { charges }
import ./rules/coins { coins_for }
import ./rules/document { Document }
import ./rules/price { bill, total_yen }
import ./words { yen }

pub view Receipt(documents: List<Document>) {
  live lines = charges(documents)
  live total = total_yen(documents)
  live sheets = documents.sum(document => bill(document).sheets * document.copies)
  live columns = [
    data_table.column("title", "Item", sortable: false, cell_class: "wrap"),
    data_table.column("sides", "Sides", sortable: false),
    data_table.column("yen", "Amount", sortable: false),
  ]
  live table = data_table.table(
    @lines,
    line => "{line.document.id} {line.document.stamp} {line.kind}",
    @columns,
    is_paged: false,
  )

  <section class="receipt light" aria-label="Receipt">
    <h2>"Konbini Print"</h2>
    <data_table.Table
      table={@table}
      label="Charges"
      empty="Nothing to print yet."
      cards={false}
      class="charges"
    >
      view cell(line, field) {
        match field {
          "title" => <span class="item">
            "{line.title} "<small>"{line.kind} at {yen(line.rate)}"</small>
          </span>
          "sides" => "{line.sides.with_commas()}"
          else => "{yen(line.yen)}"
        }
      }
    </data_table.Table>
    <p class="total">
      <span>"Total for {@sheets.with_noun("sheet", "sheets")} "</span><strong>{yen(@total)}</strong>
    </p>
    if @total > 0 { <Purse total={@total}/> }
    <p class="small-print">
      "Nothing is printed or paid for here. Take the print file, or make your own file match the page order before you go. These are typical prices, and a shop's may differ."
    </p>
  </section>
}

view Purse(total: Int) {
  coins = coins_for(total)

  <ul class="purse" aria-label="The exact coins">
    <Coin worth={500} count={coins.of_500}/>
    <Coin worth={100} count={coins.of_100}/>
    <Coin worth={50} count={coins.of_50}/>
    <Coin worth={10} count={coins.of_10}/>
  </ul>
}

view Coin(worth: Int, count: Int) {
  if count > 0 {
    <li><span class="coin yen-{worth}">{yen(worth)}</span>" × {count}"</li>
  }
}
