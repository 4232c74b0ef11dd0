// Draws rows on the four products of `store_of`, a cell at a time. With only a few choices for each
// column, their offers overlap far more often than those of drawn.tests.
import random { Rng }
import ./drawn { pick }
import ./fixtures { store_of }
import ./stores { Store }

// The columns after the id, in the order that `store_of` takes them.
pub type Column = products | offer | limit | layer | excludes | loyalty | starts | ends

// A column that's missing from either of these is blank.
pub type Choices = Map<Column, List<Text>>
pub type Cells = Map<Column, Text>

pub fn draw_rows(edit rng: Rng, choices: Choices, count: Size) -> List<Cells> {
  List.filled_by(count, _ => {
    Map.of_pairs(choices.map((column, cells) => (column, pick(edit rng, cells))))
  })
}

const tag = "$1.85"

// A regular price has no limit, layer or excludes, and a file that excludes one is refused.
fn line_of(id: Size, take row: Cells, is_first_a_tag: Bool) -> Text {
  if row[:offer] == tag {
    row.retain((column, _) => column is not :limit | :layer | :excludes)
  }

  if is_first_a_tag { row[:excludes] = "" }
  "X{id},{Column.all.map(column => Text(row.get(column) else "")).join(",")}"
}

// The rows are X0, X1 and so on, and only X0 can be excluded.
pub fn store_from(labels: [Cells], rules: [Cells]) -> Store {
  is_first_a_tag = labels[0][:offer] == tag or rules[0][:offer] == tag
  sheets = [labels, rules].map(rows => {
    List.filled_by(rows.size, id => line_of(id, rows[id], is_first_a_tag))
  })

  store_of(sheets[0].map(row => row[..]), sheets[1].map(row => row[..]))
}

const varied: Choices = Map.of_pairs([
  (:products, ["A", "A;B", "B;D", "A;B;C", "all"]),
  (
    :offer,
    [tag, "now $1.50", "25% off", "$0.35 off", "bogo", "2 for $3", "3 for $5", "buy 2 save 15%"],
  ),
  (:limit, ["", "", "", "1", "2"]),
  (:layer, ["", "", "2"]),
  (:excludes, ["", "", "", "X0"]),
  (:loyalty, ["", "", "", "member"]),
  (:starts, ["", "", "", "2027-01-02"]),
  (:ends, ["", "", "", "2027-01-02"]),
])

// The rules are a copy of the labels, with `slips` cells drawn again. Also returns the rows of
// those.
pub fn slipped_store(seed: u64, slips: Size) -> (Store, List<Int>) {
  var rng = random.new(seed)
  labels = draw_rows(edit rng, varied, rng.between(1, 4))
  slipped = List.filled_by(slips, _ => Int(rng.below(labels.size)))
  var rules = copy labels
  for id in slipped {
    column = pick(edit rng, Column.all)
    rules[id][column] = pick(edit rng, varied[column])
  }

  (store_from(labels, rules), slipped)
}
