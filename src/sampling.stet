// A test is a sample from one source, and the papers that are requested for each item in it.
import ./books { Source }
import ./evidence { Paper }
import ./week { Day }

// Items are the numbers of entries or papers in `source`.
pub data Sample { source: Source, items: List<Int>, papers: List<Paper> }

// The paper that a sample starts from, which is examined whether or not it's asked for.
table own_paper(source: Source) -> Paper? {
  :ledger         => none
  :orders         => :order
  :delivery_notes => :delivery_note
  :invoices       => :invoice
}

pub type SampleRefusal = no_items | no_such_item | no_papers

// `count` is how many items the source has. What's named twice is only examined, and paid for,
// once.
pub fn Sample.new(source: Source, count: Int, items: [Int], papers: [Paper]) -> Sample {
  if items.is_empty() { fail SampleRefusal.no_items }
  if not items.all(item => 1 <= item <= count) { fail SampleRefusal.no_such_item }
  examined = Paper.all.filter(paper => papers.has(paper) or own_paper(source) == paper)
  if examined.is_empty() { fail SampleRefusal.no_papers }

  var distinct_items = items.sorted()
  distinct_items.dedup()
  Sample { source, items: distinct_items, papers: examined }
}

// Looking for a paper that doesn't exist takes as long, so the cost gives nothing away.
pub fn Sample.minutes(self) -> Int { @items.size * @papers.sum(paper => paper.minutes) }

// A sample that was paid for. Its cost is saved, so that a change of prices leaves old duels alone.
pub data Test { sample: Sample, day: Day, minutes: Size }
