// The rules in NOTES.md that are about several calls. This file is only here for its proofs.

import ./cardhands { AdviceTable, AdviceView, Numbering, Width }
import ./core/advice { is_table, label_tells_all }

// Rule 6. A table's bytes are accepted, by both ways of opening them, and hold the same advice.
pub proof fn a_shipped_table_means_the_same(table: AdviceTable, numbering: Numbering) {
  require table.is_for(numbering)

  claim AdviceView.open(numbering, table.bytes).count == table.count
  claim AdviceTable.open(numbering, table.bytes) == table
  claim every number in 0..table.count {
    AdviceView.open(numbering, table.bytes).get(number) == table.get(number)
  }
}

// Rule 6. They're refused for any other deck or pattern of deals.
pub proof fn another_games_table_is_refused(
  table: AdviceTable,
  maker: Numbering,
  reader: Numbering,
) {
  require table.is_for(maker)
  require reader.deck.suits != maker.deck.suits or reader.rounds != maker.rounds

  claim AdviceView.open(reader, table.bytes) fails _
  claim AdviceTable.open(reader, table.bytes) fails _

  prove every width: Width { not is_table(table.bytes, reader, width) } by {
    if is_table(table.bytes, reader, width) {
      label_tells_all(table.bytes, maker, table.width, reader, width)
    }
  }
}
