# Each line gives a service and those that it calls.
web        -> login, payments, statements
mobile     -> login, payments, cards
login      -> customers
payments   -> accounts, fraud
fraud      -> cards, audit
cards      -> payments
statements -> accounts, archive
accounts   -> ledger, customers
ledger     -> accounts, audit
archive    -> archive
