# The body begins after the first of these. No clause is looked for before it.
> It is agreed
> Now, therefore

# The required clauses, in order. Below each name are the headings (=) and phrases (-) that mark it.
Definitions
= Definitions
- In this Agreement, the following terms

Payment
= Fees and Payment
- The Client shall pay

Liability
= Limitation of Liability
= Liability Cap

Governing law
= Governing Law
- This Agreement is governed by
