SERVICES AGREEMENT

It is agreed as follows.

1. DEFINITIONS
"Services" means the work in Schedule A, subject to clause 3, Limitation of Liability.

2. FEES AND PAYMENT
Invoices are due in 30 days.

3. LIMITATION OF LIABILITY
Neither party owes more than one year's fees.

4. GOVERNING LAW
The laws of New York apply.
