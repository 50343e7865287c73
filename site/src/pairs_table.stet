// The pairs in an exercise.
import calls { Seen }
import fields
import icons { Icon }
import extra/data_table
import widgets/dialog
import ../../share/stage { Stage }
import ../../src/overview { ListedPair }
import ../../src/pairing
import ./cycle { Cycle }
import ./home_screen { StageBadge }
import ./wording

// What the table sorts by.
data Row { id: Text, polos: Text, sangsih: Text, stage: Stage, faults: Text, comments: Int }
Row is fields.Fields

fn Row.new(pair: ListedPair) -> Row {
  ListedPair { id, polos, sangsih, progress, .. } = pair
  faults = wording.faults(progress.score.tally())
  Row { id, polos, sangsih, stage: progress.stage, faults, comments: progress.comments }
}

pub view PairsTable(pairs: List<ListedPair>) {
  live columns = [
    data_table.column("polos", "Polos", cell_class: "wrap"),
    data_table.column("sangsih", "Sangsih", cell_class: "wrap"),
    data_table.column("stage", "Stage"),
    data_table.column("faults", "To fix", sortable: false, cell_class: "wrap"),
    data_table.column("comments", "Comments"),
    data_table.actions_column("Remove"),
  ]
  live table = data_table.table(pairs.map(Row.new), row => row.id, @columns, is_paged: false)

  <data_table.Table table={@table} label="Pairs">
    view cell(row, field) {
      pair = pairs.first_where(it => it.id == row.id) else return
      match field {
        "polos" => <PairLink pair={pair}/>
        "stage" => <StageBadge stage={row.stage}/>
        "actions" => if pair.can_be_removed { <RemoveButton pair={pair}/> }
        else => "{@table.cell_text(row, field)}"
      }
    }
  </data_table.Table>
}

view PairLink(pair: ListedPair) {
  <a class="row-link" href="/pairs/{pair.id}" aria-label="Open {pair.polos} and {pair.sangsih}">
    <span class="thumbnail"><Cycle score={pair.progress.score}/></span>
    {pair.polos}
  </a>
}

view RemoveButton(pair: ListedPair) {
  live names = "{pair.polos} and {pair.sangsih}"

  fn ask_and_remove() {
    stage = pair.progress.stage
    detail = if stage is :not_started {
      "They haven't started."
    } else {
      "What they've written will be deleted."
    }

    if await dialog.confirm(
      "Remove {@names}?",
      detail: detail,
      accept: "Remove",
      is_destructive: true,
    ) {
      // allow(unchecked-edit): This is the stage that the question described.
      await Server.pairing.remove(pair.id, Seen.of(stage))
    }
  }

  <button class="ghost icon small" aria-label="Remove {@names}" on.click={await ask_and_remove()}>
    <Icon name={icons.trash_2}/>
  </button>
}
