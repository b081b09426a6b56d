# The required clauses, in order. Below each name are the phrases that mark the clause.
Definitions
- Definitions
- In this Agreement, the following terms

Payment
- Fees and Payment
- The Client shall pay

Liability
- Limitation of Liability
- Liability Cap

Governing law
- Governing Law
- This Agreement is governed by
