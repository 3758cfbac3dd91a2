// Reads the clerk's decisions, and records them on the lines that they name, where the later steps
// find them.
import ./expenses { Receipt, Statement }
import ./rows

pub type Action = reject

// `line` is where it is in the file. Receipts and charges are known by their positions.
pub data Decision { line: Int, receipt: Size, action: Action }

// Finds the lines that a row names.
type Index { receipts: Map<Text, Size> }

// Refuses a row that's wrong whatever the other rows say.
pub fn read_decisions(text: Str, _statement: Statement, receipts: [Receipt]) -> List<Decision> {
  var index = Index { receipts: Map() }, decided = List<Decision>()
  for at, receipt in receipts { index.receipts[receipt.id] = at }

  rows.each_row(text, ["decision", "receipt", "charge"], row => {
    action = index.action(row)
    decided.push(Decision { line: row.line(), receipt: index.receipt(row), action })
  })

  decided
}

fn Index.action(self, row: rows.Row) -> Action {
  word = row.text("decision").lower_ascii()
  match word {
    "reject" if row.optional("charge") is not none => fail row.mistake("{word} takes no charge")
    "reject" => :reject
    else => fail row.mistake("decision must be match, apart, pay or reject")
  }
}

fn Index.receipt(self, row: rows.Row) -> Size {
  id = row.text("receipt")
  @receipts.get(id) else fail row.mistake("there's no receipt with the id {id}")
}

// Returns the two lists with the decisions recorded on them.
pub fn apply(
  decided: [Decision],
  take statement: Statement,
  take receipts: List<Receipt>,
) -> (Statement, List<Receipt>) {
  for decision in decided { receipts[decision.receipt].decision = :reject }
  (statement, receipts)
}
