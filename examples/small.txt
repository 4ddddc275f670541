web      -> login, payments
payments -> fraud, ledger
fraud    -> payments
