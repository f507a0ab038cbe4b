// A test is a sample from one source, and the papers that are requested for each item in it.
import json { Json }
import random
import ./books { Source }
import ./evidence { Paper }
import ./week { Day }

// Items are the numbers of entries or papers in `source`.
pub data Sample { source: Source, items: List<Int>, papers: List<Paper> }

// The paper that a sample starts from, which is examined whether or not it's asked for.
table own_paper(source: Source) -> Paper? {
  :ledger         => none
  :orders         => :order
  :delivery_notes => :delivery_note
  :invoices       => :invoice
}

pub type SampleRefusal =
  | items_or_random
  | too_many(count: Size)
  | no_items
  | no_such_item
  | no_papers

// What the auditor asks for. `random` is a number of items to draw, in place of naming them.
pub data NewTest is Json {
  source: Source,
  items: List<Int>?,
  random: Size?,
  papers: List<Paper> = [],
}

// The items that were named, or else a draw from the `count` that the source has.
pub fn chosen_items(new: NewTest, count: Size, seed: u64) -> List<Int> {
  claim succeeds
    == if new.random is some(size) {
      new.items is none and size <= count
    } else {
      new.items is not none
    }

  claim if succeeds and new.items is some(items) { result == items }

  // A draw has as many different items as were asked for. That it's even is only tested.
  claim if succeeds and new.random is some(size) {
    result.size == size and (every item in result { 1 <= item <= count }) and every j in 0..size {
      every i in 0..j { result[i] != result[j] }
    }
  }

  match (new.items, new.random) {
    (some(items), none) => items
    (none, some(size)) => {
      if size > count { fail SampleRefusal.too_many(count) }
      var rng = random.new(seed)
      rng.sample(List.filled_by(count, at => at + 1), size)
    }
    _ => fail SampleRefusal.items_or_random
  }
}

spec fn asks_for(sample: Sample, paper: Paper) -> Int {
  if sample.papers.has(paper) { 1 } else { 0 }
}

// `count` is how many items the source has. What's named twice is only examined, and paid for,
// once.
pub fn Sample.new(source: Source, count: Int, items: [Int], papers: [Paper]) -> Sample {
  claim succeeds
    == (items.size > 0
      and (every item in items { 1 <= item <= count })
      and (source is not :ledger or papers.size > 0))
  claim if succeeds {
    result.source == source and every item: Int { result.items.has(item) == items.has(item) }
  }

  claim if succeeds {
    every at in 1..result.items.size { result.items[at - 1] < result.items[at] }
  }

  claim if succeeds {
    result.papers.has(:order) == (papers.has(:order) or source is :orders)
      and result.papers.has(:delivery_note)
        == (papers.has(:delivery_note) or source is :delivery_notes)
      and result.papers.has(:invoice) == (papers.has(:invoice) or source is :invoices)
  }

  claim if succeeds {
    result.minutes()
      == result.items.size * (
        15 * asks_for(result, :order) + 20 * asks_for(result, :delivery_note)
          + 10 * asks_for(result, :invoice)
      )
  }

  if items.is_empty() { fail SampleRefusal.no_items }
  if not items.all(item => 1 <= item <= count) { fail SampleRefusal.no_such_item }
  examined = Paper.all.filter(paper => papers.has(paper) or own_paper(source) == paper)
  if examined.is_empty() { fail SampleRefusal.no_papers }

  var distinct_items = items.sorted()
  distinct_items.dedup()
  Sample { source, items: distinct_items, papers: examined }
}

// Looking for a paper that doesn't exist takes as long, so the cost gives nothing away.
pub fn Sample.minutes(self) -> Int { @items.size * @papers.sum(paper => paper.minutes) }

// A sample that was paid for. Its cost is saved, so that a change of prices leaves old duels alone.
pub data Test { sample: Sample, day: Day, minutes: Size }
