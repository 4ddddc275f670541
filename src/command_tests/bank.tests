// The example bank, and the plans for it that several tests expect.

pub const bank_file: [u8] = embed "../../examples/bank.txt"

pub const bank_plan = """
  Wave 1
    Group 1: archive
      cycle: archive -> archive
    Group 2: audit
    Group 3: customers
  Wave 2
    Group 4: accounts, ledger
      cycle: accounts -> ledger -> accounts
    Group 5: login
  Wave 3
    Group 6: cards, fraud, payments
      cycle: cards -> payments -> fraud -> cards
    Group 7: statements
  Wave 4
    Group 8: mobile
    Group 9: web
  Complete: 12 services in 9 groups and 4 waves.

  """

// The bank's plan, with `ending` in place of that wave and all that follows it.
pub fn bank_plan_from(wave: Int, ending: Str) -> Text {
  bank_plan.cut_text("Wave {wave}\n").0 + ending
}

pub const plan_without_fraud = bank_plan_from(wave: 3, """
  Wave 3
    Group 6: statements
  Incomplete: no wave yet
    Group 7: cards
      members: incomplete, there may be more
      waiting for: fraud
    Group 8: mobile
      members: finished
      waiting for: fraud
    Group 9: payments
      members: incomplete, there may be more
      waiting for: fraud
    Group 10: web
      members: finished
      waiting for: fraud
  Unanswered: fraud
  Incomplete: 7 of 12 services placed in a wave.

  """)
