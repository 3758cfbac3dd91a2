// Reads the clerk's decisions, and records them on the lines that they name, where the later steps
// find them.
part decision_rules

import ./copies { Copies }
import ./expenses { Charge, Receipt, Statement, Verdict }
import ./ledger
import ./lists { Lists }
import ./policy { Policy }
import ./rows { Mistake }

pub type Action = match(charge: Size) | apart(charge: Size) | pay | reject

// `line` is where it is in the file. Receipts and charges are known by their positions.
pub data Decision { line: Int, receipt: Size, action: Action }

fn Decision.mistake(self, message: Str) -> Mistake { Mistake { line: @line, message } }

// Finds the lines that a row names.
type Index { receipts: Map<Text, Size>, charges: Map<Text, Size>, refunds: Set<Text> }

// Refuses a row that's wrong whatever the other rows say.
pub fn read_decisions(text: Str, statement: Statement, receipts: [Receipt]) -> List<Decision> {
  claim if succeeds {
    every decision in result { is_valid(decision, statement.charges, receipts) }
  }

  var index = Index { receipts: Map(), charges: Map(), refunds: Set() }, decided = List<Decision>()
  for at, receipt in receipts { index.receipts[receipt.id] = at }
  for at, charge in statement.charges { index.charges[charge.id] = at }
  prove every _, at in index.charges { at < statement.charges.size }
  for refund in statement.refunds { _ = index.refunds.add(refund.id) }

  rows.each_row(text, ["decision", "receipt", "charge"], row => {
    invariant every decision in decided { is_valid(decision, statement.charges, receipts) }

    action = index.action(row)
    at = index.receipt(row)
    receipt = receipts[at]
    if action is :match(charge) and statement.charges[charge].employee.key != receipt.employee.key {
      fail row.mistake(
        "{receipt.id} is {receipt.employee.name}'s, but the charge is someone else's"
      )
    }

    if action is :pay and receipt.paid is :card {
      fail row.mistake("{receipt.id} says card, so it can't be paid")
    }

    decision = Decision { line: row.line(), receipt: at, action }
    decided.push(decision)
  })

  decided
}

fn Index.action(self, row: rows.Row) -> Action {
  claim if succeeds and result is :match(at) | :apart(at) {
    any _, known in @charges { known == at }
  }

  word = row.text("decision").lower_ascii()
  match word {
    "match" => :match(@charge(row))
    "apart" => :apart(@charge(row))
    "pay" | "reject" if row.optional("charge") is not none =>
      fail row.mistake("{word} takes no charge")
    "pay" => :pay
    "reject" => :reject
    else => fail row.mistake("decision must be match, apart, pay or reject")
  }
}

fn Index.receipt(self, row: rows.Row) -> Size {
  id = row.text("receipt")
  @receipts.get(id) else fail row.mistake("there's no receipt with the id {id}")
}

fn Index.charge(self, row: rows.Row) -> Size {
  id = row.text("charge")
  if @refunds.has(id) { fail row.mistake("{id} is a refund, and not a charge") }
  @charges.get(id) else fail row.mistake("there's no charge with the id {id}")
}

// Returns the two lists with the decisions recorded on them, or refuses rows that can't all be
// obeyed.
pub fn apply(
  decided: [Decision],
  take statement: Statement,
  take receipts: List<Receipt>,
) -> (Statement, List<Receipt>) {
  proved require are_undecided(statement.charges, receipts)
  proved require statement.charges.all_distinct(charge => charge.id)
  proved require every decision in decided { is_valid(decision, statement.charges, receipts) }

  // The lines stay as they were read, apart from what's decided.
  claim if succeeds {
    result.0.refunds == (old statement).refunds
      and are_same_lines(result.0.charges, result.1, (old statement).charges, old receipts)
  }

  claim if succeeds { show_exactly(decided, result.0.charges, result.1) }
  claim if succeeds { can_be_obeyed(Lists(result.0.charges, result.1)) }

  for done, decision in decided {
    invariant show_exactly(decided[..done], statement.charges, receipts)

    record(decision, edit statement.charges, edit receipts)
  }

  check_copies(decided, Lists(statement.charges, receipts))
  (statement, receipts)
}

// Refuses a decision that conflicts with an earlier one.
fn record(decision: Decision, edit charges: List<Charge>, edit receipts: List<Receipt>) {
  proved require is_valid(decision, charges, receipts) and are_consistent(charges, receipts)
  proved require charges.all_distinct(charge => charge.id)
  claim if succeeds { are_consistent(charges, receipts) }
  claim if succeeds { are_same_lines(charges, receipts, old charges, old receipts) }
  claim if succeeds {
    every at, charge in charges {
      if decision.action == :match(at) {
        charge.given_to == decision.receipt
          and ((old charges)[at].given_to is none or (old charges)[at].given_to == decision.receipt)
      } else {
        charge.given_to == (old charges)[at].given_to
      }
    }
  }

  claim if succeeds {
    every at, receipt in receipts {
      before = (old receipts)[at]
      if at != decision.receipt {
        receipt == before
      } else if decision.action is :apart(charge) {
        receipt.decision == before.decision and receipt.apart == before.apart + [charges[charge].id]
      } else {
        receipt.apart == before.apart
          and receipt.decision == verdict_of(decision.action)
          and (before.decision is none or before.decision == receipt.decision)
      }
    }
  }

  edit receipt = receipts[decision.receipt]
  match decision.action {
    :match(at) => {
      edit charge = charges[at]
      if charge.given_to is some(other) and other != decision.receipt {
        fail decision.mistake("{charge.id} is already matched to another receipt")
      }

      if receipt.is_apart_from(charge) { fail matched_and_apart(decision, receipt, charge) }
      set_verdict(decision, edit receipt, :match)
      charge.given_to = decision.receipt
    }
    :apart(at) => {
      charge = charges[at]
      if charge.given_to == decision.receipt { fail matched_and_apart(decision, receipt, charge) }
      receipt.apart.push(charge.id)
    }
    :pay => set_verdict(decision, edit receipt, :pay)
    :reject => set_verdict(decision, edit receipt, :reject)
  }
}

fn matched_and_apart(decision: Decision, receipt: Receipt, charge: Charge) -> Mistake {
  decision.mistake("{receipt.id} and {charge.id} can't be both matched and apart")
}

fn set_verdict(decision: Decision, edit receipt: Receipt, verdict: Verdict) {
  if receipt.decision is some(earlier) and earlier != verdict {
    fail decision.mistake("{receipt.id} can't have both {earlier.name} and {verdict.name}")
  }

  receipt.decision = verdict
}

// No decision may have one piece of paper paid twice. This comes after all of them are recorded,
// since a later row may reject a copy.
fn check_copies(decided: [Decision], lists: Lists) {
  proved require every decision in decided { is_shown(decision, lists.charges, lists.receipts) }
  proved require verdicts_come_from(decided, lists.receipts)
  claim if succeeds { pays_no_paper_twice(lists) }

  alike = Copies(Policy {}, lists)  // No limit bears on copies with the same number.
  var checked = Set<Size>()
  for done, decision in decided {
    invariant every earlier in decided[..done] {
      earlier.action is :apart(_) | :reject or checked.has(earlier.receipt)
    }

    invariant every at in checked {
      every other in 0..lists.receipts.size {
        if copies.are_one_paper(lists, at, other) {
          lists.receipts[at].decision is not some(:pay) and not checked.has(other)
        }
      }
    }

    if decision.action is :apart(_) | :reject or not checked.add(decision.receipt) { continue }
    receipt = lists.receipts[decision.receipt]
    for other in alike.twins(decision.receipt) {
      twin = lists.receipts[other]
      if not copies.have_same_number(receipt, twin) { continue }
      reason = "{twin.id}, a copy with the same number"
      if decision.action is :pay {
        fail decision.mistake("{receipt.id} can't be paid unless {reason}, is rejected")
      }

      if checked.has(other) {
        fail decision.mistake("{receipt.id} can't be matched as well as {reason}")
      }
    }
  }
}
