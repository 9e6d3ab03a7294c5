# Dollar Unit Audit Sampling

An HTTP service, on Postgres, that draws a monetary-unit sample from a ledger as its entries arrive. SPEC.md says what it's for, and NOTES.md has its rules.
